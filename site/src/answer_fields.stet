// The four subjects' scales and notes, which a guest fills in before their trip and again after it.
import editing { Draft }
import ../../share/answers { Answer, Answers, Subject, rating_word, ratings }
import ./subjects { SubjectIcon }

pub type Tense = before | after

table question(subject: Subject, tense: Tense) -> Str {
  :boat     | :before => "How do you expect the journey up the river to be?"
  :rooms    | :before => "How comfortable do you expect your room to be?"
  :food     | :before => "How good do you expect the meals to be?"
  :wildlife | :before => "What do you expect of the animals and birds that you'll see?"
  :boat     | :after  => "How was the journey up the river?"
  :rooms    | :after  => "How comfortable was your room?"
  :food     | :after  => "How good were the meals?"
  :wildlife | :after  => "How were the animals and birds that you saw?"
}

table Tense.note_prompt(self) -> Str {
  :before => "Were you promised anything? (optional)"
  :after  => "What stood out? (optional)"
}

table Tense.skip_label(self) -> Str {
  :before => "No idea"
  :after  => "Can't say"
}

pub view AnswerFields(edit answers: Draft<Answers>, tense: Tense) {
  <SubjectFields subject={:boat} tense={tense} answer={edit @answers.boat}/>
  <SubjectFields subject={:rooms} tense={tense} answer={edit @answers.rooms}/>
  <SubjectFields subject={:food} tense={tense} answer={edit @answers.food}/>
  <SubjectFields subject={:wildlife} tense={tense} answer={edit @answers.wildlife}/>
}

view SubjectFields(subject: Subject, tense: Tense, edit answer: Draft<Answer>) {
  <div class="card subject">
    <header>
      <SubjectIcon subject={subject}/>
      <hgroup>
        <h2>{subject.label}</h2>
        <p>{question(subject, tense)}</p>
      </hgroup>
    </header>
    <div class="scale" role="group" aria-label={subject.label}>
      for rating in ratings key rating {
        <label>
          <input
            type="radio"
            aria-label="{subject.label}: {rating}, {rating_word(rating)}"
            value={rating}
            checked={edit @answer.rating}
          />
          <b>{rating}</b>
          {rating_word(rating)}
        </label>
      }
      <button
        type="button"
        class="plain skip"
        aria-label="{subject.label}: {tense.skip_label()}"
        aria-pressed={@answer.rating.value() is none}
        on.click={@answer.rating.set(none)}
      >
        {tense.skip_label()}
      </button>
    </div>
    <textarea
      aria-label="{subject.label}: note"
      placeholder={tense.note_prompt()}
      rows="1"
      value={edit @answer.note}
    ></textarea>
  </div>
}
