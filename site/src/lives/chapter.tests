import ./childhood
import ./later
import ./prime

const all_chapters = childhood.chapters + prime.chapters + later.chapters

fn objects_of(chapter: Chapter) -> List<Tagged> { chapter.episodes.flat_map(it => it.objects) }

test "each chapter has eight objects, of which two and the keepsake look like the truth" {
  for chapter in all_chapters {
    objects = objects_of(chapter)
    expect objects.size == 8
    expect objects.count(((kind, _)) => kind.face == chapter.theme) == 2
    expect chapter.witness.keepsake.0.face == chapter.theme
  }
}

test "each of a chapter's three episodes leaves two misleading objects" {
  for chapter in all_chapters {
    expect chapter.episodes.map(it => it.objects.count(((kind, _)) => kind.face != chapter.theme))
      == [2, 2, 2]
  }
}

test "no chapter has two objects of a kind, so a noun and a year name just one" {
  for chapter in all_chapters {
    kinds = objects_of(chapter).map(it => it.0) + [chapter.witness.keepsake.0]
    expect Set.of(kinds).size == 9
  }
}

test "no two witnesses share a name" {
  expect Set.of(all_chapters.map(it => it.witness.name)).size == all_chapters.size
}
