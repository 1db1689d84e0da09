// A page test finds each story's figure on the wall, so this ties the ending's figures to those.
test "a real decade is danced by the figure that stands for its theme" {
  pairs: List<(Theme, Story)> = [
    (:fame, :star), (:love, :muse), (:exile, :exile), (:hurt, :martyr), (:solitude, :recluse),
    (:teaching, :teacher), (:defiance, :rebel),
  ]
  for (theme, story) in pairs { expect of_theme(theme) == of_story(story) }
  expect Story.all.all(story => of_story(story) != of_theme(:want))
}
