// The score, the weather, and a word on what to do next.
import ../play/report { Lesson, Report }
import ../play/saving
import ../rules/weather { Spell }

pub view Status(report: Report) {
  <header class="panel summary">
    <h1>"Water Down the Terraces"</h1>
    <ul class="tally">
      <li>"Day {report.day}"</li>
      <li>{report.field_count.with_noun("field", "fields")}</li>
      <li>"{report.kilograms.with_commas()} kg of rice"</li>
    </ul>
    <p role="status" class.stormy={warning(report.spell) is not none}>{advice(report)}</p>
    if saving.has_failed { <small>"This browser won't save your hill."</small> }
  </header>
}

fn advice(report: Report) -> Text {
  if warning(report.spell) is some(text) { return text }
  if report.lesson is some(lesson) { return teach(lesson) }
  kilograms = report.next_villager_at else return "All {report.villager_count} houses are built."
  "Another villager will settle here at {kilograms.with_commas()} kg."
}

table warning(spell: Spell) -> Str? {
  :gathering         => "A storm is coming. More notches will keep a full field from bursting its bank."
  :storm             => "Storm! Water that runs over a bank cuts it down. Mend any breach with Bank."
  :fair or :clearing => none
}

table teach(lesson: Lesson) -> Str {
  :carve  => "Drag the hoe across the stream to level your first field. Or let the villagers help, and watch."
  :mend   => "Nothing grows until the field is sound. Mend it at the red mark, with Bank or the hoe."
  :widen  => "Your field has nowhere to spill. Hoe it wider, or unmake it."
  :notch  => "Choose Shallow notch and tap your field, so that spare water can spill out."
  :flood  => "Let the field fill to a shallow notch. If the stream misses it, dig a ditch."
  :plant  => "Choose Plant, and drag over the water."
  :wait   => "Seedlings like it shallow. While they root, level another field below the notch."
  :deepen => "Growing rice wants more water. Its field needs a Deep notch."
  :drain  => "Rice ripens on drained ground. Its field needs a Drain notch."
  :reap   => "It's golden. Choose Reap, and tap it."
  :spread => "Now spread across the hill. Tap a bank with a notch to feed the field below it."
}
