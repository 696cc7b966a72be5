// One guest's expectations beside their review. The guest and the managers see the same.
import ../../share/answers { Answer, Comparison, Subject, rating_word }
import ./gap_line { Axis, GapLine }
import ./subjects { SubjectIcon }

pub view ComparisonCards(comparison: Comparison) {
  <div class="cards">
    for subject in Subject.all key subject {
      (expected, found) = (comparison.expected.about(subject), comparison.found.about(subject))
      <article class="card" data-subject={subject.name}>
        <header>
          <SubjectIcon subject={subject}/>
          <h2>{subject.label}</h2>
          <Outcome gap={comparison.gap(subject)}/>
        </header>
        <div>
          <GapLine
            expected={expected.rating.map(it => it * 10)}
            found={found.rating.map(it => it * 10)}
          />
          <Axis/>
        </div>
        <BeforeAndAfter expected={expected} found={found}/>
      </article>
    }
  </div>
}

// The reports keep red for guests who are clearly let down, which one guest never is.
pub view Outcome(gap: Int?, may_be_red: Bool = true) {
  match gap {
    none => <span class="badge">"Not rated twice"</span>
    some(0) => <span class="badge">"As expected"</span>
    some(points) if points > 0 => <span class="badge success">"{points} better"</span>
    some(points) => <span class="badge" class.danger={may_be_red}>"{-points} worse"</span>
  }
}

pub view BeforeAndAfter(expected: Answer, found: Answer) {
  <dl>
    <Said label="Expected" answer={expected} class="before"/>
    <Said label="Found" answer={found} class="after"/>
  </dl>
}

view Said(label: Str, answer: Answer, ...div) {
  <div ...>
    <dt>{label}</dt>
    <dd class="rating">
      if answer.rating is some(rating) { "{rating}, {rating_word(rating)}" } else { "Not rated" }
    </dd>
    if not answer.note.is_blank() { <dd class="note">"“{answer.note.trim()}”"</dd> }
  </div>
}
