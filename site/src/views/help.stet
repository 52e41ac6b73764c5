// Explains the page and its figures.
import widgets/dialog
import widgets/shortcuts
import ../commands

pub view Help() {
  <dialog.Dialog class="help" aria-label="How it works" on.close={commands.close_help()}>
    // With the focus on Close, a short window would open at the end of the text.
    <h2 tabindex="-1" autofocus>"How it works"</h2>
    <p>
      "Each cabin lets go of the cable, follows the speed track that you draw, and grips the cable "
      "again. Slowing them down gives people longer to board, but bunches the cabins together."
    </p>
    <dl class="terms">
      <dt>"Late by"</dt>
      <dd>
        "From 0.0 to 10.0 s. Every fifth cabin lets go that long after it's due, and is tagged in the "
        "plan. The next is on time, so it closes up. The tightest gap, the chart's gap line and the "
        "most cabins an hour allow for that, and no other result changes."
      </dd>
      <dd>
        "No cabin can pass another. If one is later than a whole interval, those that are due "
        "meanwhile are held, and let go with it, which is a crash."
      </dd>
      <dt>"Rail length"</dt>
      <dd>
        "From 30 to 80 m, with a bend of 2.0 to 6.0 m radius in the middle. The straights change at "
        "their outer ends, so every handle keeps its distance from the bend's middle. The rail stops "
        "at the shortest length that holds them all, with the points at least 0.5 m from its ends."
      </dd>
      <dt>"My own cabin"</dt>
      <dd>
        "It can have 2 to 35 seats, and be 1.20 to 4.00 m long and 1.20 to 3.50 m wide. Its doorway "
        "is 0.60 to 2.50 m, and at least 0.20 m less than its length. Choosing a stock cabin "
        "replaces yours, and Undo brings it back."
      </dd>
      <dt>"Tightest gap"</dt>
      <dd>
        "The least distance between two cabin bodies. In the bend their inner corners swing "
        "together, so try going a little faster there. In a crash, the overlap is that of a cabin and "
        "the next. Others in a pile-up can overlap by more."
      </dd>
      <dd>
        "It's measured at marks 5 cm apart, so a design that only just passes can be 1 mm short "
        "between them. It's rounded toward caution, so a gap that's exactly on your limit can fail."
      </dd>
      <dt>"Boarding time"</dt>
      <dd>
        "How long the doors are fully open with the whole doorway beside the platform. That stretch "
        "is green. The passengers just illustrate it: a cabin fills in the time that you say is needed."
      </dd>
      <dt>"Most cabins an hour"</dt>
      <dd>
        "What you get at the shortest interval that keeps the gap you need, in tenths of a second, "
        "with any late cabins. None under 2.0 s can be run, so it stops at 1,800. "
        "It only counts the gap, so mend any other problems first."
      </dd>
      <dd>
        "It's 0 if no interval up to 60.0 s keeps the gap. If cabins that pass in opposite directions "
        "are too close, no interval can help, so widen the bend."
      </dd>
      <dt>"Pace"</dt>
      <dd>
        "A cabin must keep to 0.50 m/s from when its doors start to open until they're shut, beside "
        "the platform or not, and even if nobody boards."
      </dd>
      <dt>"Comfort"</dt>
      <dd>
        "Speed may change by up to 1.5 m/s². The bend may also pull sideways by up to 1.5 m/s². That's "
        "the top speed squared, over the radius, while the cabin's middle is in the bend, ends included."
      </dd>
    </dl>
    <p>
      "The limits on pace and comfort are rules of thumb, and don't come from a safety standard."
    </p>
    <h3>"Saving"</h3>
    <p>
      "Your design is saved in this browser, with its rail, its cabin and its lateness. If it can't "
      "be read, the page says so, and leaves it untouched until your next change. It also says if your "
      "kept designs, at the foot of Examples, can't be read."
    </p>
    <p>
      "If there's no room to keep your design, nothing from an example or a link is saved over it. "
      "A reload brings yours back. Once there's room, your next change keeps it and saves the new one."
    </p>
    <h3>"Keys"</h3>
    <p>
      "Tab to a handle and move it with the arrows, or ten times as far with Shift. "
      "Enter goes to its number fields, and Delete removes a point."
    </p>
    <shortcuts.Sheet commands={commands.all}/>
    <footer><button class="primary" on.click={commands.close_help()}>"Close"</button></footer>
  </dialog.Dialog>
}
