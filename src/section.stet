// A part of a recording that's decoded with one choice of settings.
//
// The rest of the bank keeps running beside the chosen receiver, so that the settings which are
// listed as equally good have been tried on the whole section, and not just on its beginning.
import ./bank { Fit }
import ./readings { Readings }
import ./runner { Runner }
import ./settings { Settings }
import ./stretch { Score, Stretch }

// Running a whole bank all the time would be some hundred times slower, so a rival is retired once
// it has made this many more mistakes than the chosen receiver. That's checked after each piece of
// edges that a runner takes.
const retiring_margin = 64

pub type Section { chosen: Runner, rivals: List<Runner> }

// `ties` has the other settings that made no more mistakes than the chosen ones.
pub data Summary { end: Size, chosen: Score, ties: List<Score> }

pub fn Section.new(fit: Fit) -> Section {
  rivals = fit.scores.filter(score => score.settings != fit.chosen.settings)
  Section {
    chosen: Runner(fit.chosen.settings, keeps_readings: true),
    rivals: rivals.map(score => Runner(score.settings, keeps_readings: false)),
  }
}

pub fn Section.settings(self) -> Settings { @chosen.score.settings }

// Returns what the chosen receiver read.
pub fn Section.receive(edit self, stretch: Stretch) -> Readings {
  @accept(@attempt(stretch), stretch)
}

// What the chosen receiver would make of some edges, and its mistakes at each check of the rivals.
pub type Attempt { runner: Runner, mistakes: List<Size> }

pub fn Section.attempt(self, stretch: Stretch) -> Attempt {
  var runner = @chosen, mistakes = List<Size>()
  _ = runner.receive_while(stretch, (_, so_far) => {
    mistakes.push(so_far)
    true
  })

  Attempt { runner, mistakes }
}

// Returns the attempt's readings, and then those of the next stretch.
pub fn Attempt.preview(self, next: Stretch) -> Readings {
  var runner = copy @runner
  runner.receive(next)
  runner.finish(next.end)
  runner.take_readings()
}

// Moves on past the stretch that was attempted, and returns what the chosen receiver read.
pub fn Section.accept(edit self, take attempt: Attempt, stretch: Stretch) -> Readings {
  var running = List<Runner>()
  for edit rival in @rivals {
    keeps_up = rival.receive_while(
      stretch,
      (check, mistakes) => mistakes < attempt.mistakes[check] + retiring_margin,
    )
    if keeps_up { running.push(rival) }
  }

  (@chosen, @rivals) = (take attempt.runner, running)
  @chosen.take_readings()
}

// Returns the last reading, if there's one in progress, and the summary.
pub fn Section.close(edit self, end: Size) -> (Readings, Summary) {
  @chosen.finish(end)
  for edit rival in @rivals { rival.finish(end) }
  ties = ties_with(@chosen.score, @rivals.map(rival => rival.score))
  (@chosen.take_readings(), Summary { end, chosen: @chosen.score, ties })
}

fn ties_with(chosen: Score, rivals: [Score]) -> List<Score> {
  claim every rival in rivals {
    if rival.mistakes <= chosen.mistakes { result.has(rival) }
  }

  claim every tie in result { tie.mistakes <= chosen.mistakes and rivals.has(tie) }

  rivals.filter(rival => rival.mistakes <= chosen.mistakes)
}
