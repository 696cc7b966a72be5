// One guest's review, as a manager reads it.
import locale
import ../../src/desk
import ./comparison { ComparisonCards }
import ./layout { BackLink, Shell }

view ReviewScreen(id: Text) at "/guests/{id}" in Shell {
  live review = await Server.desk.review(id)

  <title>"{@review.name}'s review"</title>
  <BackLink href="/guests?stage=reviewed">"All reviews"</BackLink>
  <hgroup>
    <h1>{@review.name}</h1>
    <p>
      "Arrived {locale.date(@review.arrives_on, :long)}"
      if not @review.sold_by.is_empty() { " · {@review.sold_by}" }
    </p>
  </hgroup>
  <ComparisonCards comparison={@review.comparison}/>
}
