// Decides whose turn it is to send, so that no fetch uses up its attempts on a healthy server.
//
// Until the server refuses a request, nobody waits. After that, fetches go one at a time, in the
// order that they joined the line. One that's refused keeps its place, so if it's refused again at
// the front, its next request is the first after the server's wait, and goes alone.
import tasks
import ./pacer { Quota }

// One more request may be under way each time that this many fetches have left the line. It has to
// be more than can be ahead of a refused one, and is far more, since each refusal costs a pause.
const departures_per_extra_request = 50

const moved = tasks.Notify.new()

pub shared port Turns = Line { join, leave, note_refusal, is_turn }

pub type Line { places: List<Int>, last_number: Size, departures_since_refusal: Size? }

// A fetch leaves the line by dropping this.
pub unique type Place { number: Int } cleanup Turns.leave(number)

pub fn Line.new() -> Line {
  Line { places: [], last_number: 0, departures_since_refusal: none }
}

pub fn join() -> Place { Place { number: Turns.join() } }

// Returns false if the wait was interrupted. Each request's end is followed by a departure or a
// refusal, and both of those wake it.
pub fn Place.wait_for_turn(self) -> Bool {
  moved.wait_until(forever, () => Turns.is_turn(@number, Quota.requests_under_way()))
}

fn Line.join(edit self) -> Int {
  @last_number += 1
  @places.push(@last_number)
  @last_number
}

fn Line.leave(edit self, number: Int) {
  @places.retain(other => other != number)
  if @departures_since_refusal is some(count) { @departures_since_refusal = count + 1 }
  moved.wake_all()
}

pub fn Line.note_refusal(edit self) {
  @departures_since_refusal = 0
  moved.wake_all()
}

fn Line.is_turn(self, number: Int, under_way: Size) -> Bool {
  departures = @departures_since_refusal else return true
  at_once = 1 + departures / departures_per_extra_request
  under_way < at_once and @places.first_items(at_once).has(number)
}
