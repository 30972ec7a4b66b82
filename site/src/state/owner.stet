// The owner's jingles and wishes, which are kept in the browser.
import storage
import ../music/songbooks { Songbook }

live saved = storage.slot("doorbell", Songbook.front_porch.setup())

pub live setup = @saved.value
pub live wishes = @setup.wishes
