// What the wall says of a portrait. Nothing of this is stored, so it can't be out of date.
import json
import ./exhibit { Exhibit }
import ./painter
import ./saved { Saved }
import ./sitting { Company, Position, Sitting, least_ink }
import ./tones { Tones }
import ./visitor { Verdict }

// No other file can make or change one of these. It leaves out the points, which take much memory.
pub type Card {
  pub readonly drawing: Saved,
  pub readonly ink: Int,
  pub readonly face: Tones,
  sitter: Position,
  verdict: Verdict,
}
  claim @drawing.thread() is some(thread)
    and @ink == thread.ink
    and @verdict == Sitting(@drawing.seed, @drawing.company).verdict_on(thread.points)
  claim @sitter == Sitting(@drawing.seed, @drawing.company).sitter

// Gives none if the portrait is damaged.
pub fn Card.from_text(text: Str) -> Card? {
  spec opened = Saved.from_text(text)
  claim (result is not none)
    == (opened is some(it) and it.thread() is some(line) and line.ink >= least_ink)
  claim if result is some(card) { opened == card.drawing }

  drawing = try json.try_decode<Saved>(text)
  thread = try drawing.thread()
  if thread.ink < least_ink { return none }
  sitting = Sitting(drawing.seed, drawing.company)
  Card {
    drawing,
    ink: thread.ink,
    face: painter.paint(sitting.face(), 60),
    sitter: sitting.sitter,
    verdict: sitting.verdict_on(thread.points),
  }
}

pub fn Card.is_recognized(self) -> Bool { @verdict.choice == @sitter }

pub fn Card.likeness(self) -> F64 { @verdict.likeness(@sitter) }

// The gallery shows the line that was stored, with its own allowance, and says what the wall says.
pub fn Card.exhibit(self) -> Exhibit {
  claim @drawing.thread() == result.thread and result.thread.ink == @ink
  claim result.is_recognized() == @is_recognized()
  claim result.verdict == @verdict and result.sitting.sitter == @sitter

  thread = @drawing.thread() else panic("only a drawing that opens has a card")
  Exhibit(Sitting(@drawing.seed, @drawing.company), thread)
}

pub data Score { key company: Company, recognized: Int, hanging: Int }

pub fn record_of(cards: [Card]) -> List<Score> {
  claim every card in cards {
    any score in result { score.company == card.drawing.company }
  }

  claim every score in result {
    0 < score.hanging == cards.count(it => it.drawing.company == score.company)
      and score.recognized
        == cards.count(it => it.drawing.company == score.company and it.is_recognized())
  }

  var record = List<Score>()
  for company in Company.all {
    hanging = cards.count(it => it.drawing.company == company)
    recognized = cards.count(it => it.drawing.company == company and it.is_recognized())
    if hanging > 0 { record.push(Score { company, recognized, hanging }) }
  }

  record
}
