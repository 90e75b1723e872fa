import ../setting/stand_ins { Genre, stand_in }
import ./release { Release }
import ./survey { Survey }

test "each stand-in sets every sample, and together they use every letter and digit" {
  for genre in Genre.all {
    survey = Survey(Release(stand_in(genre, each(16, 1000, 16_384)), []), samples)
    expect (survey.layouts(), survey.moved()) == (400, 0)
    for char in "abcdefghijklmnopqrstuvwxyz0123456789".chars {
      expect survey.uses(char) and survey.uses(char.upper_ascii())
    }
  }
}
