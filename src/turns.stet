// Lets two methods take turns at one question, so that it's answered by whichever suits it. The
// search for a route takes turns with the solver, and inside the solver, branching does with cuts.
//
// Turns are measured in *work* and not by a clock, so they fall the same way in every run. That
// matters, since where forks loop, the search and the solver may find different routes. A change to
// any number here, or to the length of a turn, can change a card.
import ./whole { Whole }

// A unit of work is about the time that the solver takes to look at one row. The rest were
// measured.
pub const work_per_row = 1
pub const work_per_copied_row = 3
pub const work_per_shortage = 4  // For the search to check one that it has learned.
pub const work_per_decision = 80

// Returns the work that it takes to rewrite one term of a row, with numbers as large as `number`.
pub fn work_per_term(number: Whole) -> Int {
  if number is :large(large) { 20 * (1 + large.magnitude.limbs.size) } else { 1 }
}

// How a turn ended.
pub type Turn<T> = finished(T) | unfinished

// The rival got there first. The lead can only be stopped by a failure.
pub data Overtaken<T> { answer: T }

// Returns the answer of whichever method has one first.
//
// `lead` runs just once, and calls the function that it's given with each amount of work that it
// does. That amount is passed to `rival`, which may then take a turn of its own.
pub fn race<T: Owned, E>(
  lead: fn(fn(Int) fails E | Overtaken<T>) -> T fails E | Overtaken<T>,
  rival: fn(Int) -> Turn<T> fails E,
) -> T {
  lead(work => {
    if rival(work) is :finished(answer) { fail Overtaken { answer } }
  }) catch Overtaken(overtaken) {
    overtaken.answer
  }
}
