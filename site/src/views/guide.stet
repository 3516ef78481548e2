// The screen that explains the method, and how help comes and goes.
import ../rules/slips { Mark }
import ../rules/support { Help, Stage, close_calls_to_fall_back, streak_to_advance }
import ../rules/topic_standing { rights_to_settle }
import ./step { MarkBadge }

pub view Guide() {
  <div class="guide">
    <hgroup>
      <p class="eyebrow">"Dimensional analysis"</p>
      <h1>"There's no formula to remember. The units tell you what to do."</h1>
    </hgroup>
    <div class="stages">
      for stage in Stage.all {
        <section class="sheet">
          <h2>"{Int(stage) + 1}. {stage.title}"</h2>
          <p>{method(stage)}</p>
          <dl>
            for help in Help.all {
              <dt>{help.title}</dt><dd>{what_is_given(stage, help)}</dd>
            }
          </dl>
        </section>
      }
    </div>
    <section class="sheet marks">
      <h2>"Each stage of each topic earns its own way out of help"</h2>
      <dl>
        for mark in Mark.all {
          <dt><MarkBadge mark={mark}/></dt><dd>{consequence(mark)}</dd>
        }
      </dl>
      <p>
        "If a stage has a near miss or a request for help in {close_calls_to_fall_back} problems running, one step of its help comes back, and your streak starts again. Only that topic's problems count, whatever comes between them."
      </p>
    </section>
    <section class="sheet">
      <h2>"A typing slip costs nothing"</h2>
      <p>
        "If your written answer has the right unit, and its number is plainly written but has one character left out, one typed twice or two neighbors swapped, you're just asked to check it. It doesn't pass, and it neither leaves a mark nor wipes one out. A number that the exact answer rounds to is still judged as rounding, and one that's seven times out or more, such as 64 for 6.4, is still dangerous. The arithmetic has no typing slips."
      </p>
    </section>
    <section class="sheet">
      <h2>"Extra words don't hide a dangerous error"</h2>
      <p>
        "A result with words after it never passes, and nor does an answer whose words can't all be read. But it's still sized. If the words begin with a unit of the kind that's asked for, the amount is taken in that unit, so “6.4 L PO” for 6.4 mL is a thousandfold slip. Otherwise the number is taken as it stands, unless more digits follow. Seven times out or more is dangerous, and anything less costs nothing."
      </p>
    </section>
    <section class="sheet">
      <h2>"A dangerous error follows you"</h2>
      <p>
        "That stage is mostly worked in every topic, until you pass it yourself in a later problem, without another dangerous error in that stage. “Show me” doesn't end that. Where it's more help than the topic's own, being right first time doesn't move you up, but any other mark still counts."
      </p>
    </section>
    <section class="sheet">
      <h2>"Weak topics come back"</h2>
      <p>
        "Any mark but “Right first time” makes a topic due, until you finish {rights_to_settle} of its problems running with all three stages right first time. In the mix, an even-numbered problem is a review of the due topic with the most help, apart from the one that you've just left. Any other problem is of the topic that you've gone longest without."
      </p>
    </section>
    <section class="sheet">
      <h2>"Moving on"</h2>
      <p>
        "A topic that you choose, from the list or by its “Practice” button in Progress, lasts until you change it. If you've begun a problem, a new topic starts with the next one. “Skip” drops the problem at once, and its marks still count. Your work is saved in this browser, apart from typing that you haven't checked."
      </p>
    </section>
  </div>
}

table method(stage: Stage) -> Str {
  :setup      => "Turn facts into tiles, and flip them until only the unit that you want is left. Any order and any true route will do. Some facts aren't needed. Checking just the tiles that the page laid for you costs nothing."
  :arithmetic => "Multiply across the top and across the bottom, and divide once. Use paper or a calculator, and don't round on the way. Enter just a decimal or a whole number. A fraction that's exactly right costs nothing, but doesn't pass until you divide."
  :writing    => "Round once, at the very end, with a half going up. Write the number so that it can't be misread, and add its unit. “mls” or “hrs” will do, and so will “per dose” if you're asked for one dose. Then you're shown what it looks like. A syringe is marked in mL, so beside an answer in mg it shows the mL given."
}

table what_is_given(stage: Stage, help: Help) -> Str {
  :setup      | :mostly_worked => "Every tile but the last"
  :setup      | :partly_worked => "Outlines of the missing tiles"
  :setup      | :hints         => "Units struck out as you go"
  :setup      | :alone         => "Just the facts"
  :arithmetic | :mostly_worked => "Both products"
  :arithmetic | :partly_worked => "The numbers, gathered up"
  :arithmetic | :hints         => "The size to expect"
  :arithmetic | :alone         => "Just your chain"
  :writing    | :mostly_worked => "Up or down, and the unit"
  :writing    | :partly_worked => "A number line"
  :writing    | :hints         => "Reminders about zeros"
  :writing    | :alone         => "Just the place to round to"
}

fn consequence(mark: Mark) -> Text {
  match mark {
    :clean => "Get {streak_to_advance} in a row, and one step of help is taken away."
    :near_miss => "Faulty rounding that's less than 10% out. After just one, you keep your place and your streak."
    :helped => "You get more help for this problem, and your streak starts again."
    :shown => "The stage is done for you, and one step of help comes back."
    :mistake => "An upside-down strength, say, or an irrelevant fact. One step of help comes back."
    :dangerous => "A tenfold error or a thousandfold slip is never a near miss. A chain of your own is a thousandfold slip if only its metric conversions are wrong, and it's at least 1,000 times out. All of that stage's help comes back, and follows you into other topics."
  }
}
