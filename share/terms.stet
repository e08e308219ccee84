// The words and measures of the trade, which both the server and the page use.

// The stages of production, in order.
pub table Stage | label: Str {
  accepted      | "Accepted"
  copyediting   | "Copyediting"
  typesetting   | "Typesetting"
  author_proofs | "Author proofs"
  corrections   | "Corrections"
  finished      | "Finished"
}

pub table Kind  | label: Str {
  article       | "Article"
  communication | "Communication"
  review        | "Review"
  perspective   | "Perspective"
  editorial     | "Editorial"
  correction    | "Correction"
}

// Where an article stands in the numbering. `ready` ones are firm, as is everything ahead of them.
// They're `held` instead if their issue is on hold, which has nothing to do with being held over.
// The first that isn't firm is `blocking`. Behind it, firm ones are `waiting`.
pub table Standing | label: Str {
  released         | "Released"
  ready            | "Ready to release"
  held             | "On hold"
  blocking         | "Blocking"
  waiting          | "Waiting"
  estimated        | "Not firm yet"
}

// Why an issue can't have its first release, however firm its own counts are.
pub type Hold = too_late | earlier_issue(name: Text) | overlap(name: Text)

pub fn Hold.reason(self) -> Text {
  match self {
    :too_late => "This issue would start after page 999,999, so it's on hold."
    :earlier_issue(name) => "This issue is waiting for {name}, which isn't fully released."
    :overlap(name) => "This issue's first article would overlap {name}."
  }
}

// A run of pages, which includes both its ends.
pub data Span { first: Size, last: Size }

pub fn Span.page_count(self) -> Int { @last - @first + 1 }

pub fn Span.overlaps(self, other: Span) -> Bool { @first <= other.last and other.first <= @last }

// Returns the whole of some spans that follow one another, or none if there are none.
pub fn join(spans: [Span]) -> Span? {
  Span { first: (try spans.first()).first, last: (try spans.last()).last }
}

pub fn Span.label(self) -> Text {
  if @first == @last { "{@first}" } else { "{@first}–{@last}" }
}

// The label as it reads in a sentence.
pub fn Span.phrase(self) -> Text {
  if @first == @last { "page {@label()}" } else { "pages {@label()}" }
}

expect Span { first: 7, last: 7 }.phrase() == "page 7"
expect Span { first: 7, last: 12 }.phrase() == "pages 7–12"
