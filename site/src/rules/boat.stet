// A boat's sails and watches. The rules know them by number, and only the views use their names.

pub const most_sails = 10
pub const most_watches = 6

// Each is a place in one of a Boat's lists.
pub type Sail = distinct Int where 0 <= it < most_sails
pub type Watch = distinct Int where 0 <= it < most_watches

pub const all_sails: List<Sail> = [0, 1, 2, 3, 4, 5, 6, 7, 8, 9]

// The color is the end of a `sail-` class in style.css.
pub data SailName { code: Text, title: Text = "", color: Literal }

pub data Boat { sail_names: List<SailName>, watch_names: List<Text> }

pub fn Boat.sails(self) -> List<Sail> { all_sails[..@sail_names.size] }
pub fn Boat.watches(self) -> List<Watch> { List.filled_by(@watch_names.size, at => Watch(at)) }

pub fn Boat.sail(self, sail: Sail) -> read SailName { @sail_names[Int(sail)] }
pub fn Boat.watch(self, watch: Watch) -> Str { @watch_names[Int(watch)] }
