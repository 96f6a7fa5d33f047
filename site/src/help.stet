// The rules, for anyone who asks.
import widgets/dialog
import widgets/shortcuts
import ./commands
import ./rules/council { Rank }

pub view Help(on.close) {
  <dialog.Dialog class="help" aria-label="How wild dogs vote" on.close={on.close()}>
    // Otherwise the button would get the focus, and a short window would open scrolled down to it.
    <h2 tabindex="-1" autofocus>"How wild dogs vote"</h2>
    <p>
      "Any grown dog may call a rally. Those that want to hunt join in and sneeze, and those that "
      "are too hot, too tired or too full turn their backs. How many votes it takes depends on who asked."
    </p>
    <ul class="thresholds">
      for rank in Rank.all {
        if rank.threshold is some(votes) { <li><b>{votes}</b>" {rank.name}"</li> }
      }
    </ul>
    <p>
      "Each dog counts once, and sleepers and pups don't count at all. A vote bursts like a "
      "dandelion, and lights an arc of the rally's ring. If the ring isn't closed in time, it "
      "stays behind in the dust. If it is, the pack streams away, and what it catches goes first "
      "to the pups and their babysitters."
    </p>
    <p>
      "A dog that you soothe sleeps for 20 seconds, unless it's tickled or fed. A hunter won't, and "
      "nor will a dog that has voted in the open rally, or the only babysitter that's awake."
    </p>
    <p>
      "The notebook counts every rally since you arrived. One is nudged if you touched its pack "
      "while it was open, or in the 20 seconds before: by tickling or soothing a grown dog, by shading "
      "its den, or by leading antelope close by."
    </p>
    <shortcuts.Sheet commands={commands.all}/>
    <p>
      <kbd>"Tab"</kbd>" to the plain, and the arrows roam. There "
      <kbd>"Enter"</kbd>" uses the tool in the middle of the screen, "
      <kbd>"+"</kbd>" and " <kbd>"-"</kbd>" zoom, and " <kbd>"0"</kbd>" zooms all the way out."
    </p>
    <footer><button class="primary" on.click={on.close()}>"Back to the plain"</button></footer>
  </dialog.Dialog>
}
