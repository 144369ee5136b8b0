// The notebook's panel.
import ./survey

pub view Notes() {
  <section class="notes glass" aria-label="Notebook">
    <p role="status" class.warning={survey.was_refused}>{survey.remark}</p>
  </section>
}
