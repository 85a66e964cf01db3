// The plain version of ../section.stet, which the tuned one has to agree with.
import ./edges { Edge }
import ./receiver { Reading, Receiver }
import ../settings { Settings }
import ./stretch { Score, Stretch }

// Running a whole bank all the time would be some hundred times slower, so a rival is retired once
// it has made this many more mistakes than the chosen receiver. That's checked every so many edges.
const retiring_margin = 64
const retiring_interval = 512

pub type Section { chosen: Runner, rivals: List<Runner> }
pub type Runner { receiver: Receiver, score: Score }

// `ties` has the other settings that made no more mistakes than the chosen ones.
pub data Summary { end: Size, chosen: Score, ties: List<Score> }

pub fn Runner.new(settings: Settings) -> Runner {
  Runner { receiver: Receiver(settings), score: Score { settings } }
}

pub fn Section.new(chosen: Settings, bank: [Score]) -> Section {
  rivals = bank.filter(score => score.settings != chosen)
  Section { chosen: Runner(chosen), rivals: rivals.map(score => Runner(score.settings)) }
}

// Returns a section for a whole recording, given a stretch that begins with its first edge.
pub fn Section.at_beginning(chosen: Settings, bank: [Score], first: Stretch) -> Section {
  var section = Section(chosen, bank)
  section.chosen.begin(first)
  for edit rival in section.rivals { rival.begin(first) }
  section
}

pub fn Runner.begin(edit self, first: Stretch) {
  if first.has_word_at_0(@score.settings) {
    @receiver.receive(first.edges_from_0(@score.settings)[..1], _ => {})
  }
}

pub fn Runner.receive(edit self, edges: [Edge]) {
  @receiver.receive(edges, reading => @score.add(reading))
}

// Returns the score of the words that are complete after a stretch, and the start of any other.
pub fn Runner.try_out(take self, stretch: Stretch) -> (Score, Size?) {
  @receive(stretch.edges)
  var unfinished: Size? = none
  @receiver.finish(stretch.end, reading => {
    if reading.kind is :cut_short { unfinished = reading.start } else { @score.add(reading) }
  })

  (@score, unfinished)
}

// Those that are already running come first, and replace any with the same settings.
pub fn Section.add_rivals(edit self, rivals: [Runner]) {
  @rivals.retain(rival => not rivals.any(other => other.score.settings == rival.score.settings))
  @rivals = rivals + @rivals
}

pub fn Section.has_words(self) -> Bool { @chosen.score.words > 0 }
pub fn Section.settings(self) -> Settings { @chosen.score.settings }

// Adds what the chosen receiver would make of the next stretch, without moving it on.
pub fn Section.preview(self, stretch: Stretch, edit readings: List<Reading>) {
  var receiver = copy @chosen.receiver
  receiver.receive(stretch.edges, reading => readings.push(reading))
  receiver.finish(stretch.end, reading => readings.push(reading))
}

pub fn Section.receive(edit self, edges: [Edge], edit readings: List<Reading>) {
  for piece in edges.chunks(retiring_interval) {
    @chosen.receiver.receive(piece, reading => {
      @chosen.score.add(reading)
      readings.push(reading)
    })

    for edit rival in @rivals {
      rival.receiver.receive(piece, reading => rival.score.add(reading))
    }

    limit = @chosen.score.mistakes + retiring_margin
    @rivals.retain(rival => rival.score.mistakes < limit)
  }
}

pub fn Section.close(edit self, end: Size, edit readings: List<Reading>) -> Summary {
  @chosen.receiver.finish(end, reading => {
    @chosen.score.add(reading)
    readings.push(reading)
  })

  for edit rival in @rivals {
    rival.receiver.finish(end, reading => rival.score.add(reading))
  }

  ties = ties_with(@chosen.score, @rivals.map(rival => rival.score))
  Summary { end, chosen: @chosen.score, ties }
}

fn ties_with(chosen: Score, rivals: [Score]) -> List<Score> {
  rivals.filter(rival => rival.mistakes <= chosen.mistakes)
}
