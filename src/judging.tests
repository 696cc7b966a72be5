import ../share/answers { Rating }
import ./gaps { Stay, Who, on_food, responses_for, summarize }

// Each party is whom they came through, how many they are, and each one's gap.
fn finding(parties: [(Who, Int, Int)]) -> Text {
  var responses = List<Response>()
  for (who, size, gap) in parties {
    expected: Rating = if gap < 0 { 5 } else { 1 }
    for _ in 0..size {
      response = on_food(who, expected, Rating.of(expected + gap))
      responses.push(Response { ..response, guest_id: "{responses.size}" })
    }
  }

  in_words(responses)
}

fn in_words(responses: [Response]) -> Text {
  summary = summarize(responses, :food)
  ([Text(summary.verdict.name)] + summary.oversold.map(it => it.seller.name)).join(" ")
}

test "a seller is named once their guests reach the bar, and are that far below the rest" {
  expect finding([(:otter, 8, -1), (:heron, 10, 0)]) == "fine"
  expect finding([(:otter, 9, -1), (:heron, 10, 0)]) == "oversold otter"
  expect finding([(:otter, 9, -1), (:heron, 8, 0)]) == "unclear"
  expect finding([(:otter, 9, -1), (:heron, 8, 0), (:unlisted, 1, 0)]) == "oversold otter"
  expect finding([(:otter, 9, 0), (:heron, 9, 3)]) == "fine"
  expect finding([(:otter, 9, -2), (:heron, 9, -2), (:direct, 18, 0)]) == "oversold heron otter"
}

test "nobody is blamed on too little" {
  expect finding([]) == "too_few" and finding([(:otter, 2, -4)]) == "too_few"
  expect finding([(:otter, 30, -2)]) == "unclear"
  expect finding([(:otter, 30, -2), (:heron, 2, each(0, -4, 4))]) == "unclear"
  expect finding([(:otter, 3, 0), (:heron, 2, -3)]) == "unclear"
  expect finding([(:otter, 1, -2), (:heron, 1, -2), (:direct, 1, -2)]) == "unclear"
}

test "only guests who are content, and clearly better off, spare the lodge" {
  unhappy: List<(Who, Int, Int)> = [(:otter, 20, -1), (:heron, 20, -1)]
  expect finding(unhappy + [(Who.direct, 3, 0)]) == "lodge"
  expect finding(unhappy + [(each(Who.direct, Who.ibis), 3, 1)]) == "mixed"
  expect finding(unhappy + [(Who.unlisted, 3, 1)]) == "lodge"
  expect finding(unhappy + [(Who.ibis, 2, 1), (Who.toucan, 2, 1)]) == "lodge"
  expect finding([(:otter, 20, -1), (:heron, 19, -1), (:direct, 3, 1)]) == "unclear"
  expect finding([(:otter, 9, -3), (:heron, 9, -1), (:direct, 9, -1)]) == "lodge otter"
  expect finding([(:otter, 9, -3), (:heron, 9, -1)]) == "lodge otter"
}

test "a typed name is never named, and never the second seller" {
  expect finding([(:otter, 9, -2), (:ibis, 9, -2)]) == "unclear"
  expect finding([(:otter, 20, 0), (:ibis, 20, -2)]) == "unclear"
  expect finding([(:otter, 30, 0), (:ibis, 3, -2)]) == "unclear"
  expect finding([(:otter, 30, 0), (:unlisted, 3, -2)]) == "fine"
}

test "the verdicts agree with a slow model of the rules" (stays: List<Stay>) {
  for count in 0..=min(stays.size, 8) {
    season = stays[..count]
    expect in_words(responses_for(season)) == model(season.filter(it => it.found is not none))
  }
}

// ## The model, which shares no code with the server

fn people(stays: [Stay]) -> Int {
  Set.of(stays.flat_map(it => List.filled_by(it.size, number => (Int(it.family), number)))).size
}

fn shown_gap(stays: [Stay]) -> F64 {
  points = stays.sum(it => it.size * (Int(it.found else panic("it's paired")) - it.expected))
  (F64(10 * points) / F64(stays.sum(it => Int(it.size)))).round()
}

fn bar(count: Int) -> F64 { max(5.0, (30.0 / F64(count).sqrt()).ceil()) }

fn are_down(stays: [Stay]) -> Bool {
  people(stays) >= 3 and -shown_gap(stays) >= bar(people(stays))
}

fn are_below(low: [Stay], high: [Stay]) -> Bool {
  fewer = min(people(low), people(high))
  fewer >= 3 and shown_gap(high) - shown_gap(low) >= bar(fewer)
}

fn through(stays: [Stay], who: Who) -> List<Stay> { stays.filter(it => it.who == who) }
fn besides(stays: [Stay], who: Who) -> List<Stay> { stays.filter(it => it.who != who) }

fn model(all: [Stay]) -> Text {
  if people(all) < 3 { return "too_few" }
  sellers: List<Who> = [:direct, :heron, :otter]
  voices = sellers + [Who.ibis, Who.toucan]
  sold = all.filter(it => sellers.has(it.who))
  named = sellers.filter(
    it => are_down(through(all, it)) and are_below(through(all, it), besides(all, it))
  )
  names = named.map(it => " {it.name}").join("")
  has_defender = voices.any(
    it => are_below(besides(all, it), through(all, it)) and shown_gap(through(all, it)) > -5.0
  )
  if are_down(all)
      and are_down(sold.filter(it => not named.has(it.who)))
      and sellers.all(it => are_down(besides(sold, it)))
      and not has_defender {
    return "lodge{names}"
  }

  if not named.is_empty() { return "oversold{names}" }
  if shown_gap(all) > -5.0 and not voices.any(it => are_down(through(all, it))) { return "fine" }
  if sellers.count(it => people(through(all, it)) >= 20) >= 2 { "mixed" } else { "unclear" }
}
