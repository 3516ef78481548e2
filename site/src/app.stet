import widgets/dialog
import widgets/tabs
import ./rules/problem { Topic }
import ./session
import ./views/guide { Guide }
import ./views/practice { Practice }
import ./views/report { Report }

// Starting over is the one way to be rid of a mark, and no handler does it without asking her.
claim before session.start_over() { dialog.confirm returned true }

table Screen | title: Str {
  practice   | "Practice"
  progress   | "Progress"
  guide      | "How it works"
}

view Page() {
  var screen = Screen.practice

  fn practice(topic: Topic) {
    session.choose_topic(topic)
    @screen = :practice
    Window.focus("question")

    // On a phone, the notice is below the work.
    if session.drill.is_topic_waiting { Window.scroll_into_view("topic-notice") }
  }

  <div class="page">
    <header>
      <p class="name">
        <img src="/icon.svg" alt="" width="30" height="30"/>"Making the Units Cancel"
      </p>
      <tabs.Tabs
        id="screens"
        aria-label="Screens"
        items={Screen.all}
        selected={@screen}
        on.select={@screen = value}
      >
        view label(tab) { {tab.title} }
      </tabs.Tabs>
    </header>
    <main>
      if session.has_lost_progress {
        <p class="alert warning" role="alert">
          "Your saved progress couldn't be read, so you're starting afresh."
        </p>
      }
      <tabs.Panel id="screens">
        // This is only hidden, so that a half-typed answer is still there when she comes back.
        <div hidden={@screen != :practice}><Practice/></div>
        if @screen == :progress {
          <Report progress={session.progress} on.practice={practice(value)}/>
        }
        if @screen == :guide { <Guide/> }
      </tabs.Panel>
    </main>
    <footer>"For practice only. Every medicine, dose and patient here is invented."</footer>
    <dialog.ConfirmDialog/>
  </div>
}
