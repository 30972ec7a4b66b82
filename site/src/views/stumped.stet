// What the bell has to say when no tune qualifies.
import ../music/remedies { lessons_alone_have_a_tune, loosest }
import ../state/bell
import ../state/owner

pub view Stumped() {
  live lessons = owner.setup.repertoire().lessons
  live offers = remedies.find(bell.learned, owner.wishes)
  live is_any_off = owner.setup.jingles.any(jingle => not jingle.is_taught)

  <div class="stumped">
    if @lessons.all(lesson => lesson.size < 2) {
      <p>"The bell has nothing to learn from. Teach it a jingle or two, below."</p>
    } else if @is_any_off and lessons_alone_have_a_tune(@lessons, owner.wishes) {
      <p>
        "A switched-off jingle stands in the way, since the quotation limit still covers it. "
        "The bell could ring again if you delete the jingles that are switched off"
        if @offers.is_empty() { "." } else { ", or choose to:" }
      </p>
    } else if not @offers.is_empty() {
      <p>
        "The bell has tried every way through your jingles, and none keeps all the pins and limits. "
        "It could ring again if you choose to:"
      </p>
    } else if @is_any_off and lessons_alone_have_a_tune(@lessons, loosest(owner.wishes)) {
      <p>
        "These jingles join up, but no change to the pins and limits is enough by itself. "
        "Delete the jingles that are switched off, and the bell will have a change to offer."
      </p>
    } else {
      <p>
        "These jingles don't join up into anything long enough, whatever the pins and limits. "
        "Give them more notes in common, with the same pitch and the same duration, "
        "so that the bell can cross from one to another."
      </p>
    }
    if not @offers.is_empty() {
      <div class="offers">
        for offer in @offers {
          <button on.click={owner.set_wishes(offer.wishes)}>
            "{offer.advice} "<small>{offer.tune_count.with_noun("tune", "tunes")}</small>
          </button>
        }
      </div>
    }
  </div>
}
