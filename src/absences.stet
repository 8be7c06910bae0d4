// Remembers the documents that went, so that one that comes back is saved from its going.
import ./grouping { Span, longest_save }
import ./temporaries { Ruling }

// The saves of a name that seemed temporary are withheld. They're reported if it comes back to
// stay.
type Absence { going: Span, withheld: List<Span>, was_document: Bool }

pub type Absences { longest: Duration, by_name: Map<Text, Absence> = Map() }

pub fn Absences.new(longest: Duration) -> Absences { Absences { longest } }

// Whether a span brings back a name that's known to be a document's.
pub fn Absences.is_return(self, span: Span) -> Bool { @ended_by(span)?.was_document == true }

// Returns the span, stretched back to its document's going if it ends an absence.
pub fn Absences.joined(self, span: Span) -> Span {
  going = (@ended_by(span) else return span).going
  Span { ..span, first: going.first, began: going.began, former: going.former }
}

// Takes one name's spans that are over, in order, and returns those to report.
pub fn Absences.admit(edit self, spans: [Span], ruling: Ruling) -> List<Span> {
  name = spans[0].document
  if ruling.is_trial and @ended_by(spans[0]) is none { return [] }
  var all: List<Span> = @ended_by(spans[0])?.withheld else []
  all.push(@joined(spans[0]))
  all.extend(spans[1..])
  @by_name.swap_remove(name)
  going = all[all.size - 1]
  if going.ends_missing {
    // A scratch name may come and go for ever, so only its latest saves are kept.
    withheld = all[..all.size - 1].filter(span => {
      not ruling.is_document and going.began - span.ended < longest_save
    })

    @by_name[name] = Absence { going, withheld, was_document: ruling.is_document }
  }

  if ruling.is_document and not ruling.is_trial { all } else { [] }
}

// Returns when the oldest span that may yet be reported began.
pub fn Absences.oldest(self) -> Duration? {
  @by_name.map((_, absence) => (absence.withheld.first() else absence.going).began).min()
}

// Drops the absences that no span from this time on could end.
pub fn Absences.expire(edit self, time: Duration) {
  longest = @longest
  @by_name.retain((_, absence) => time - absence.going.ended <= longest)
}

// Each trial makes the going longer, so that's cut like any other save.
fn Absences.ended_by(self, span: Span) -> read Absence? {
  absence = try @by_name.get(span.document)
  going = absence.going
  if span.began - going.ended > @longest or going.ended - going.began > longest_save + @longest {
    return none
  }

  absence
}
