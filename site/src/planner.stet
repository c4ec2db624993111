// The layout that's being planned. Other files can change it only through the functions here.
import ./example
import ./rules/telescope { Id }

pub var current = example.high_valley()

var chosen_id: Id = 0
pub live selected = @current.find(@chosen_id) else @current.telescopes.first()

pub fn select(id: Id) { @chosen_id = id }
