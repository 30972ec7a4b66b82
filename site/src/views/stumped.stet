// What the bell has to say when no tune qualifies.
import ../music/remedies
import ../state/bell
import ../state/owner

pub view Stumped() {
  live lessons = owner.setup.repertoire().lessons
  live offers = remedies.find(bell.learned, owner.wishes)

  <div class="stumped">
    if @lessons.all(lesson => lesson.size < 2) {
      <p>"The bell has nothing to learn from. Teach it a jingle or two, below."</p>
    } else if @offers.is_empty() {
      <p>
        "These jingles don't join up into anything long enough, whatever the pins and limits. "
        "Give them more notes in common, with the same pitch and the same duration, "
        "so that the bell can cross from one to another."
      </p>
    } else {
      <p>
        "The bell has tried every way through your jingles, and none keeps all the pins and limits. "
        "It could ring again if you choose to:"
      </p>
      <div class="offers">
        for offer in @offers {
          <button on.click={owner.set_wishes(offer.wishes)}>
            "{offer.advice} "<small>{offer.tune_count.with_noun("tune", "tunes")}</small>
          </button>
        }
      </div>
    }
  </div>
}
