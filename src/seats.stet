// Judges a student's stair: the offered plan, with their own seats and the job's finishes.
import ./choices { Assumption, Choices }
import ./headroom
import ./job { Job, Length }
import ./limits { Breach, Offer, names, quotes_the_job }
import ./rise { StepCount, max_steps }
import ./rules { Limit, can_stand }

// A student's Seat figures, from the bottom up, for every step but the last.
pub data Seats { figures: List<Length> } where 1 <= figures.size < max_steps

pub Seats is Shown {
  fn text(self) -> Text { @figures.map(seat => "{seat}").join(",") }
}

pub Seats is FromText {
  misfit = "has to be 1 to 99 lengths, each from 1 to 100000 mm, with commas between"

  fn read(text: Str) -> Seats? {
    var figures = List<Length>()
    for part in text.split(',') { figures.push(try Length.of(try part.to_int())) }
    if 1 <= figures.size < max_steps { Seats { figures } } else { none }
  }
}

pub fn Seats.count(self) -> StepCount { @figures.size + 1 }

// Where a foot lands, above the lower subfloor, once the right finish is laid on a seat.
spec fn Seats.surface(self, job: Job, step: Int) -> Int {
  if step <= 0 { return job.lower_finish }
  if step > @figures.size { return job.height + job.upper_finish }
  @figures[step - 1] + job.tread
}

spec fn Seats.height(self, job: Job, step: Int) -> Int {
  @surface(job, step) - @surface(job, step - 1)
}

// The finished level of every step, from the lower floor to the upper one.
fn Seats.levels(self, job: Job) -> List<Int> {
  claim result.size == @count() + 1
  claim every step in 0..result.size { result[step] == @surface(job, step) - job.lower_finish }

  [0] + @figures.map(seat => seat + job.tread - job.lower_finish) + [job.total_rise()]
}

// The height of each step with the finishes on, from the bottom up.
pub fn Seats.step_heights(self, job: Job) -> List<Int> {
  claim result.size == @count()
  claim every at in 0..result.size { result[at] == @height(job, at + 1) }

  levels = @levels(job)
  List.filled_by(@count(), at => levels[at + 1] - levels[at])
}

// One of the student's steps. `off` is its seat less the offered stair's.
pub data Row { seat: Int, off: Int, height: Int }

pub data Verdict {
  rows: List<Row>,  // from the bottom up, including the step onto the upper floor
  assumed: List<Assumption>,
  is_even: Bool,
  breaches: List<Breach>,
}

pub fn Verdict.passes(self) -> Bool { @is_even and @breaches.is_empty() }

spec fn Seats.are_even(self, job: Job) -> Bool {
  every a in 1..@figures.size + 2 {
    every b in 1..@figures.size + 2 { @height(job, a) - @height(job, b) <= 1 }
  }
}

spec fn Seats.keep_height(self, job: Job, limit: Limit) -> Bool {
  every step in 1..@figures.size + 2 { rules.is_allowed_height(job, @height(job, step), limit) }
}

// The limits on depth and space are about the plan, which is the offer's and so keeps them.
// `choices` are as much of that plan as was given, and the verdict assumes the rest.
pub fn judge(offer: Offer, seats: Seats, choices: Choices) -> Verdict {
  require seats.count() == offer.stair.layout.count
  require seats.step_heights(offer.stair.job).all(height => height >= 1)

  spec given = offer.stair.job
  spec has_headroom = every span in offer.stair.pitch_through(seats.levels(given)) {
    headroom.is_clear(given, span)
  }

  claim result.passes()
    == (seats.are_even(given)
      and has_headroom
      and every limit: Limit { seats.keep_height(given, limit) })
  claim result.is_even == seats.are_even(given)
  claim every limit: Limit {
    names(result.breaches, limit)
      == not if limit is :headroom { has_headroom } else { seats.keep_height(given, limit) }
  }

  claim quotes_the_job(given, result.breaches)

  // The harm, said of the student's steps themselves and not of the pitch surface.
  claim if result.passes() {
    every at in 0..seats.count() {
      nosing = offer.stair.steps[at].nosing
      level = seats.surface(given, at + 1) - given.lower_finish
      can_stand(given, nosing.inner, level) and can_stand(given, nosing.outer, level)
    }
  }

  stair = offer.stair
  job = stair.job
  heights = seats.step_heights(job)
  rows = List.filled_by(heights.size, at => {
    seat = if at < seats.figures.size { seats.figures[at] } else { job.height }
    Row { seat, off: seat - stair.seat_height(at + 1), height: heights[at] }
  })

  pitch = stair.pitch_through(seats.levels(job))
  proof limits.can_stand_where_clear(job, pitch)

  Verdict {
    rows,
    assumed: choices.assumed(stair.layout),
    is_even: heights.all(a => heights.all(b => a - b <= 1)),
    breaches: limits.step_height_breaches(job, heights) + limits.headroom_breaches(job, pitch),
  }
}
