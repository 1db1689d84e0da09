// The written material that lives are put together from. Its text may name [home], where she was
// born, [city], where she's living, [abroad], where she would go next, and [role], a ballet.
import ../rules/kinds { Kind }
import ../rules/themes { Theme }

// An object, and what she wrote on its tag.
pub type Tagged = (Kind, Text)

// Something that happened, and the objects that it left behind.
pub data Episode { account: Text, objects: List<Tagged> }

// Someone who was there. Their keepsake comes from the chapter's last episode.
pub data Witness {
  name: Text,
  is_man: Bool = false,
  relation: Text,
  testimony: Text,
  keepsake: Tagged,
}

// One way to spend a decade. Of its eight objects, only two look like what happened.
pub data Chapter { theme: Theme, episodes: List<Episode>, witness: Witness }

pub fn episode(account: Str, take objects: List<Tagged>) -> Episode { Episode { account, objects } }
