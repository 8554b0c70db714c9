// The little words by which she finds her way through a line.
part of compliments

const comparing_words: [Str] = ["like", "as", "than"]

// The words that stand between what's praised and what it's compared to.
const links: [Str] = ["is", "are"] + comparing_words

const articles: [Str] = ["a", "an", "the"]

const other_owners: [Str] = ["my", "his", "her", "its", "our", "their"]

const other_people: [Str] = ["i", "he", "she", "we", "they"]

// Whether "you're" or "thou art" begins here.
fn stands_for_you_are(words: [Text], at: Size) -> Bool {
  words[at..] is ["you", "re", ..] | ["thou", "art", ..]
}
