// The picture that stands for each subject.
import icons { Icon }
import ../../share/answers { Subject }

table drawing(subject: Subject) -> icons.Drawing {
  :boat     => icons.sailboat
  :rooms    => icons.bed_double
  :food     => icons.utensils
  :wildlife => icons.bird
}

pub view SubjectIcon(subject: Subject) {
  <span class="medallion"><Icon name={drawing(subject)}/></span>
}
