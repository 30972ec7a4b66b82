// The owner's jingles and wishes, which are kept in the browser.
import storage
import ../audio/synth { Sound }
import ../music/rules { Wishes }
import ../music/songbooks { Songbook }

live saved = storage.slot("doorbell", Songbook.front_porch.setup())
live saved_sound = storage.slot("sound", Sound {})

pub live setup = @saved.value
pub live wishes = @setup.wishes
pub live sound = @saved_sound.value

pub fn set_wishes(chosen: Wishes) { @saved.change(it => it.wishes = chosen) }

pub fn set_sound(chosen: Sound) { @saved_sound.set(chosen) }
