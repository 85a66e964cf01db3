// A part of a recording that's decoded with one choice of settings.
//
// The rest of the bank keeps running beside the chosen receiver, so that the settings which are
// listed as equally good have been tried on the whole section, and not just on its beginning.
import ./bank { Fit }
import ./readings { Readings }
import ./receiver { Receiver }
import ./settings { Settings }
import ./stretch { Score, Stretch }

// Running a whole bank all the time would be some hundred times slower, so a rival is retired once
// it has made this many more mistakes than the chosen receiver. That's checked every so many edges.
const retiring_margin = 64
const retiring_interval = 512

pub type Section { chosen: Runner, rivals: List<Runner> }
type Runner { receiver: Receiver, score: Score }

// `ties` has the other settings that made no more mistakes than the chosen ones.
pub data Summary { end: Size, chosen: Score, ties: List<Score> }

fn Runner.new(settings: Settings) -> Runner {
  Runner { receiver: Receiver(settings), score: Score { settings } }
}

pub fn Section.new(fit: Fit) -> Section {
  rivals = fit.scores.filter(score => score.settings != fit.chosen.settings)
  Section {
    chosen: Runner(fit.chosen.settings),
    rivals: rivals.map(score => Runner(score.settings)),
  }
}

pub fn Section.settings(self) -> Settings { @chosen.score.settings }

// Adds what the chosen receiver would make of the next stretch, without moving it on.
pub fn Section.preview(self, stretch: Stretch, edit readings: Readings) {
  var receiver = copy @chosen.receiver
  receiver.receive(stretch, reading => readings.push(reading))
  receiver.finish(stretch.end, reading => readings.push(reading))
}

pub fn Section.receive(edit self, stretch: Stretch, edit readings: Readings) {
  for first in 0..stretch.edges.size by retiring_interval {
    piece = stretch.part(first, retiring_interval)
    @chosen.receiver.receive(piece, reading => {
      @chosen.score.add(reading)
      readings.push(reading)
    })

    for edit rival in @rivals {
      rival.receiver.receive(piece, reading => rival.score.add(reading))
    }

    limit = @chosen.score.mistakes + retiring_margin
    @rivals.retain(rival => rival.score.mistakes < limit)
  }
}

pub fn Section.close(edit self, end: Size, edit readings: Readings) -> Summary {
  @chosen.receiver.finish(end, reading => {
    @chosen.score.add(reading)
    readings.push(reading)
  })

  for edit rival in @rivals {
    rival.receiver.finish(end, reading => rival.score.add(reading))
  }

  ties = ties_with(@chosen.score, @rivals.map(rival => rival.score))
  Summary { end, chosen: @chosen.score, ties }
}

fn ties_with(chosen: Score, rivals: [Score]) -> List<Score> {
  claim every rival in rivals {
    if rival.mistakes <= chosen.mistakes { result.has(rival) }
  }

  claim every tie in result { tie.mistakes <= chosen.mistakes and rivals.has(tie) }

  rivals.filter(rival => rival.mistakes <= chosen.mistakes)
}
