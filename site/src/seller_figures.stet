// A seller's figures for each subject beside everyone else's, and a sentence on what they suggest.
import ../../share/tally { Tally, bar_for, enough_guests, gap_text, score_text }
import ../../share/verdict { expected_more, is_oversold }
import ../../src/seller_report { Sides }
import ./report_parts { ChanceMark, tone }

pub type Reader = manager | agent
type Standing = too_few | fine | maybe | alone | shared | oversold | worse_off

fn standing(own: Tally, others: Tally) -> Standing {
  if not own.has_enough() { return :too_few }
  if own.is_worth_watching() { return :maybe }
  if not own.is_clearly_let_down() { return :fine }
  if not others.has_enough() { return :alone }
  if not is_oversold(own, others) { return :shared }
  if expected_more(own, others) { :oversold } else { :worse_off }
}

table suggestion(reader: Reader, seen: Standing) -> Str {
  :manager | :too_few   => "There are too few guests to say anything"
  :manager | :fine      => "Their guests find it about as good as they expected, or better"
  :manager | :maybe     => "This is worth watching, but could be chance"
  :manager | :alone     => "Their guests are clearly let down, but there are too few others to compare"
  :manager | :shared    => "Their guests are let down, but not clearly more than everyone else"
  :manager | :oversold  => "It's likely oversold, as their guests are clearly more let down than the rest"
  :manager | :worse_off => "It's likely oversold, as their guests are clearly more let down than the rest, but also check what they were given"
  :agent   | :too_few   => "We haven't yet heard from enough of your guests to say"
  :agent   | :fine      => "We're glad that your guests found it about as good as they expected, or better"
  :agent   | :maybe     => "Your guests found less than they expected, though that may well be chance"
  :agent   | :alone     => "Your guests found less than they expected, but we have too few others to compare"
  :agent   | :shared    => "Your guests found less than they expected, but not clearly more so than others"
  :agent   | :oversold  => "Your guests were more disappointed than others, so we'd welcome a talk about how it's described"
  :agent   | :worse_off => "Your guests were more disappointed than others, so the lodge will look into what they were given"
}

// The bar for one or two guests would tell how many they are, and they can't count anyway.
fn sentence(sides: Sides, reader: Reader) -> Text {
  bar: Text = if sides.own.has_enough() {
    "with {sides.own.guests} guests, a shortfall counts from {score_text(bar_for(sides.own.guests))}"
  } else {
    "it takes at least three, and then a shortfall of {score_text(bar_for(enough_guests))}"
  }

  said = suggestion(reader, standing(sides.own, sides.others))
  if reader is :agent and not sides.own.has_enough() { "{said}." } else { "{said}; {bar}." }
}

pub view SellerFigures(name: Text, subjects: List<Sides>, reader: Reader) {
  <div class="figures" class.on-sheet={reader is :agent}>
    for sides in subjects {
      <article data-subject={sides.subject.name}>
        <table aria-label={sides.subject.label}>
          <thead>
            <tr>
              <th><h2>{sides.subject.label}</h2></th>
              <th>"Expected"</th>
              <th>"Found"</th>
              <th>"Gap"</th>
              <th>"Guests"</th>
            </tr>
          </thead>
          <tbody>
            <Side
              name={if reader is :agent { "Your guests" } else { name }}
              tally={sides.own}
              reader={reader}
            />
            <Side name="Everyone else" tally={sides.others} reader={reader}/>
          </tbody>
        </table>
        <p class="sentence">{sentence(sides, reader)}</p>
      </article>
    }
  </div>
}

view Side(name: Str, tally: Tally, reader: Reader) {
  <tr>
    <th scope="row">{name}</th>
    if reader is :agent and not tally.has_enough() {
      <td colspan="4" class="muted">"Too few reviews to show"</td>
    } else {
      <td>{score_text(tally.average_expected())}</td>
      <td>{score_text(tally.average_found())}</td>
      <td class={tone(tally)}><b>{gap_text(tally.gap())}</b><ChanceMark tally={tally}/></td>
      <td>{tally.guests}</td>
    }
  </tr>
}
