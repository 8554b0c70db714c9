// The crow's vocabulary: the things that she can be compared to, and what she knows of each.
import ./qualities { Quality }

// Where an image comes from.
pub table Realm | phrase: Str {
  water         | "the water"
  fire          | "the fireside"
  sky           | "the heavens"
  earth         | "the quarry"
  garden        | "the garden"
  beasts        | "the menagerie"
  music         | "the concert hall"
  larder        | "the larder"
  wardrobe      | "the wardrobe"
  armory        | "the armory"
  books         | "the bookshelf"
}

pub type Article = a | an | the | bare

// A thing's most obvious quality comes first. An irregular plural goes among its synonyms.
pub table Thing | article: Article | realm: Realm | qualities: [Quality]            | synonyms: [Str] = [] {
  river         | :a               | :water       | [:flowing, :cold, :endless]
  sea           | :the             | :water       | [:deep, :endless, :wild, :cold] | ["ocean"]
  brook         | :a               | :water       | [:clear, :shallow, :flowing]    | ["stream", "creek"]
  lake          | :a               | :water       | [:smooth, :quiet, :deep]
  pond          | :a               | :water       | [:murky, :quiet, :shallow]      | ["pool"]
  puddle        | :a               | :water       | [:shallow, :murky, :glossy]
  waterfall     | :a               | :water       | [:loud, :flowing, :strong]      | ["cascade", "torrent"]
  fountain      | :a               | :water       | [:graceful, :clear, :tame]
  wave          | :a               | :water       | [:strong, :fleeting, :flowing]  | ["tide"]
  rain          | :bare            | :water       | [:soft, :cold, :drab]           | ["raindrop"]
  dew           | :bare            | :water       | [:young, :fleeting, :glossy]    | ["dewdrop"]
  ice           | :bare            | :water       | [:cold, :clear, :smooth, :hard] | ["icicle", "frost", "glacier"]
  snow          | :bare            | :water       | [:soft, :cold, :quiet, :bright] | ["snowflake"]
  mist          | :bare            | :water       | [:airy, :murky, :fleeting]      | ["fog"]
  swamp         | :a               | :water       | [:murky, :sour, :slow]          | ["bog", "marsh"]
  fire          | :bare            | :fire        | [:warm, :wild, :bright]         | ["blaze", "bonfire"]
  flame         | :a               | :fire        | [:bright, :fickle, :graceful]   | ["torch"]
  candle        | :a               | :fire        | [:warm, :frail, :fleeting]
  ember         | :an              | :fire        | [:warm, :quiet, :ancient]
  spark         | :a               | :fire        | [:swift, :tiny, :bright]
  smoke         | :bare            | :fire        | [:airy, :dark, :murky]
  coal          | :bare            | :fire        | [:dark, :common, :hard]         | ["charcoal", "soot"]
  ash           | :bare            | :fire        | [:drab, :soft, :cold]           | ["cinder"]
  hearth        | :a               | :fire        | [:warm, :tame, :steady]         | ["fireplace"]
  fireworks     | :bare            | :fire        | [:bright, :loud, :fleeting]     | ["firework"]
  volcano       | :a               | :fire        | [:wild, :loud, :vast]           | ["volcanoes"]
  sun           | :the             | :sky         | [:bright, :warm, :vast]         | ["sunshine", "sunlight", "sunbeam"]
  moon          | :the             | :sky         | [:bright, :fickle, :cold]       | ["moonlight", "moonbeam"]
  star          | :a               | :sky         | [:bright, :tiny, :steady]       | ["starlight"]
  night         | :the             | :sky         | [:dark, :quiet, :cold]          | ["midnight"]
  dawn          | :the             | :sky         | [:young, :bright, :fleeting]    | ["sunrise", "morning", "daybreak"]
  dusk          | :the             | :sky         | [:quiet, :dark, :fleeting]      | ["sunset", "twilight", "evening"]
  sky           | :the             | :sky         | [:vast, :clear, :endless]       | ["heaven"]
  cloud         | :a               | :sky         | [:airy, :soft, :fickle]
  wind          | :the             | :sky         | [:swift, :fickle, :wild]        | ["gale"]
  breeze        | :a               | :sky         | [:soft, :airy, :fleeting]       | ["air", "zephyr"]
  storm         | :a               | :sky         | [:wild, :dark, :loud]           | ["tempest", "hurricane"]
  thunder       | :bare            | :sky         | [:loud, :deep, :strong]
  lightning     | :bare            | :sky         | [:swift, :bright, :fleeting]
  rainbow       | :a               | :sky         | [:graceful, :bright, :fleeting]
  summer        | :bare            | :sky         | [:warm, :sweet, :fleeting]
  winter        | :bare            | :sky         | [:cold, :drab, :endless]
  spring        | :bare            | :sky         | [:young, :sweet, :fickle]
  autumn        | :bare            | :sky         | [:quiet, :warm, :ancient]
  comet         | :a               | :sky         | [:swift, :bright, :cold]
  shadow        | :a               | :sky         | [:dark, :quiet, :fleeting]
  gold          | :bare            | :earth       | [:precious, :heavy, :bright]    | ["treasure"]
  silver        | :bare            | :earth       | [:bright, :precious, :cold]
  diamond       | :a               | :earth       | [:precious, :clear, :hard]      | ["jewel", "gem"]
  pearl         | :a               | :earth       | [:smooth, :precious, :tiny]
  ruby          | :a               | :earth       | [:precious, :warm, :hard]
  sapphire      | :a               | :earth       | [:deep, :precious, :cold]
  obsidian      | :bare            | :earth       | [:dark, :sharp, :glossy]        | ["onyx", "jet"]
  crystal       | :bare            | :earth       | [:clear, :frail, :cold]         | ["glass"]
  marble        | :bare            | :earth       | [:smooth, :cold, :heavy]
  stone         | :a               | :earth       | [:hard, :steady, :heavy]        | ["rock", "boulder", "pebble"]
  mountain      | :a               | :earth       | [:vast, :regal, :ancient]       | ["peak"]
  cave          | :a               | :earth       | [:deep, :dark, :cold]           | ["cavern"]
  gravel        | :bare            | :earth       | [:rough, :common, :hard]        | ["sand"]
  mud           | :bare            | :earth       | [:murky, :lowly, :soft]         | ["dirt", "clay"]
  emerald       | :an              | :earth       | [:precious, :glossy, :hard]
  desert        | :a               | :earth       | [:vast, :warm, :drab]
  rose          | :a               | :garden      | [:sweet, :sharp, :fleeting]
  lily          | :a               | :garden      | [:graceful, :frail, :regal]
  violet        | :a               | :garden      | [:sweet, :tiny, :lowly]
  flower        | :a               | :garden      | [:young, :sweet, :frail]        | ["blossom", "petal", "bloom"]
  oak           | :an              | :garden      | [:strong, :ancient, :stiff]     | ["tree"]
  willow        | :a               | :garden      | [:graceful, :flowing, :frail]
  thorn         | :a               | :garden      | [:sharp, :tiny, :wild]          | ["bramble", "thistle"]
  moss          | :bare            | :garden      | [:soft, :lowly, :slow]
  grass         | :bare            | :garden      | [:common, :young, :soft]        | ["meadow"]
  forest        | :a               | :garden      | [:deep, :dark, :wild]           | ["woods"]
  ebony         | :bare            | :garden      | [:dark, :hard, :precious]
  nightingale   | :a               | :beasts      | [:sweet, :drab, :tiny]
  lark          | :a               | :beasts      | [:airy, :clear, :common]        | ["skylark"]
  swan          | :a               | :beasts      | [:graceful, :regal, :quiet]
  eagle         | :an              | :beasts      | [:regal, :sharp, :wild]
  hawk          | :a               | :beasts      | [:swift, :sharp, :wild]         | ["falcon"]
  owl           | :an              | :beasts      | [:wise, :quiet, :ancient]
  peacock       | :a               | :beasts      | [:glossy, :loud, :foolish]
  dove          | :a               | :beasts      | [:soft, :tame, :foolish]        | ["pigeon"]
  raven         | :a               | :beasts      | [:dark, :wise, :rough]
  goose         | :a               | :beasts      | [:loud, :clumsy, :foolish]      | ["geese", "duck", "hen", "chicken"]
  lion          | :a               | :beasts      | [:regal, :strong, :loud]
  cat           | :a               | :beasts      | [:graceful, :soft, :fickle]     | ["kitten", "panther"]
  butterfly     | :a               | :beasts      | [:airy, :frail, :fleeting]
  toad          | :a               | :beasts      | [:rough, :lowly, :slow]         | ["frog"]
  tortoise      | :a               | :beasts      | [:slow, :steady, :ancient]      | ["turtle"]
  fox           | :a               | :beasts      | [:sharp, :swift, :fickle]
  tiger         | :a               | :beasts      | [:wild, :bright, :strong]
  wolf          | :a               | :beasts      | [:wild, :sharp, :rough]         | ["wolves"]
  snake         | :a               | :beasts      | [:smooth, :cold, :lowly]
  gazelle       | :a               | :beasts      | [:graceful, :swift, :frail]
  bell          | :a               | :music       | [:clear, :loud, :heavy]         | ["chime"]
  flute         | :a               | :music       | [:airy, :clear, :sharp]         | ["pipe"]
  harp          | :a               | :music       | [:flowing, :graceful, :ancient] | ["lyre"]
  violin        | :a               | :music       | [:sweet, :sharp, :precious]     | ["fiddle"]
  cello         | :a               | :music       | [:deep, :warm, :heavy]
  trumpet       | :a               | :music       | [:loud, :bright, :regal]        | ["horn"]
  drum          | :a               | :music       | [:loud, :steady, :deep]
  lullaby       | :a               | :music       | [:soft, :slow, :sweet]
  symphony      | :a               | :music       | [:vast, :endless, :regal]       | ["orchestra", "opera", "choir"]
  music         | :bare            | :music       | [:flowing, :sweet, :fleeting]   | ["melody", "tune"]
  dancer        | :a               | :music       | [:graceful, :airy, :foolish]
  honey         | :bare            | :larder      | [:sweet, :slow, :smooth]        | ["nectar", "syrup"]
  wine          | :bare            | :larder      | [:deep, :sour, :ancient]
  butter        | :bare            | :larder      | [:smooth, :soft, :common]
  cream         | :bare            | :larder      | [:smooth, :heavy, :sweet]       | ["milk"]
  sugar         | :bare            | :larder      | [:sweet, :tiny, :common]        | ["candy"]
  chocolate     | :bare            | :larder      | [:dark, :sweet, :smooth]
  lemon         | :a               | :larder      | [:sour, :bright, :sharp]        | ["vinegar"]
  peach         | :a               | :larder      | [:soft, :sweet, :young]
  bread         | :bare            | :larder      | [:warm, :common, :soft]
  cheese        | :bare            | :larder      | [:precious, :sour, :ancient]    | ["cheddar", "brie"]
  oil           | :bare            | :larder      | [:glossy, :smooth, :murky]
  silk          | :bare            | :wardrobe    | [:smooth, :glossy, :frail]
  velvet        | :bare            | :wardrobe    | [:soft, :dark, :heavy]
  satin         | :bare            | :wardrobe    | [:glossy, :smooth, :shallow]
  lace          | :bare            | :wardrobe    | [:frail, :graceful, :airy]      | ["gossamer"]
  wool          | :bare            | :wardrobe    | [:warm, :rough, :common]        | ["fleece", "blanket"]
  leather       | :bare            | :wardrobe    | [:strong, :rough, :stiff]       | ["boot", "shoe"]
  gown          | :a               | :wardrobe    | [:flowing, :regal, :heavy]      | ["robe", "cloak"]
  crown         | :a               | :wardrobe    | [:regal, :heavy, :precious]     | ["tiara"]
  sword         | :a               | :armory      | [:sharp, :bright, :cold]        | ["blade", "saber"]
  dagger        | :a               | :armory      | [:sharp, :tiny, :dark]          | ["knife", "knives", "razor", "needle"]
  arrow         | :an              | :armory      | [:swift, :sharp, :stiff]        | ["dart", "spear"]
  shield        | :a               | :armory      | [:strong, :steady, :heavy]      | ["armor", "armour"]
  steel         | :bare            | :armory      | [:strong, :cold, :glossy]       | ["iron"]
  hammer        | :a               | :armory      | [:blunt, :strong, :loud]        | ["anvil"]
  poem          | :a               | :books       | [:graceful, :deep, :murky]      | ["poetry", "sonnet", "verse"]
  book          | :a               | :books       | [:wise, :quiet, :stiff]         | ["novel"]
  library       | :a               | :books       | [:vast, :wise, :quiet]
  riddle        | :a               | :books       | [:murky, :deep, :sharp]         | ["mystery", "puzzle"]
  dream         | :a               | :books       | [:airy, :fleeting, :foolish]
  ink           | :bare            | :books       | [:dark, :flowing, :glossy]
  angel         | :an              | :books       | [:graceful, :sweet, :airy]      | ["seraph", "seraphim"]
  queen         | :a               | :books       | [:regal, :stiff, :cold]         | ["king", "empress", "princess"]
  goddess       | :a               | :books       | [:regal, :ancient, :fickle]     | ["god", "venus", "athena"]
  phoenix       | :a               | :books       | [:bright, :ancient, :endless]
  siren         | :a               | :books       | [:sweet, :wild, :loud]          | ["mermaid"]
  dragon        | :a               | :books       | [:strong, :vast, :rough]
}

// The thing as it stands in a sentence, such as "a river" or "honey".
pub fn Thing.phrase(self) -> Text {
  if @article is :bare { "{@name}" } else { "{@article.name} {@name}" }
}
