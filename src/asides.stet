// What the crow's reading has taught her about each thing. None of it affects the rules.
import ./audiences { Audience }
import ./things { Thing }

pub fn aside(thing: Thing, audience: Audience) -> Text {
  match thing {
    :river => "Heraclitus says that one can't step into it twice. I'd remember that."
    :sea => "Wine-dark, says Homer, who can't have looked."
    :brook => "Tennyson's babbled, you know."
    :lake => "One is always half expecting a sword to come out of it."
    :pond => "Basho put a frog in one, and was famous for life."
    :puddle => "I have admired myself in several."
    :waterfall => "A river having an accident."
    :fountain => "Water that has been to finishing school."
    :wave => "Hokusai got a great deal out of just the one."
    :rain => "It droppeth, we are told, like mercy. Chiefly on me."
    :dew => "The poets adore it, and none is up in time to see it."
    :ice => "Dante keeps it for traitors. Flatterers get something worse."
    :snow => "Where are those of yesteryear? Villon never found out."
    :mist => "Dickens got a whole first page out of it."
    :swamp => "Grendel's mother had a place in one."
    :fire => "Prometheus stole it, and a bird dined well on the consequences."
    :flame => "Moths speak highly of it, briefly."
    :candle => "Out, out, and so forth."
    :ember => "Poe had each one dying separately. He was thorough."
    :spark => "Man is born to trouble as they fly upward. Crows aren't mentioned."
    :smoke => "Odysseus longed to see it rising from his own roof."
    :coal => "A diamond without ambition."
    :ash => "I know a phoenix who swears by it."
    :hearth => "Hestia's department. She never got out much."
    :fireworks => "Handel wrote them some music, and the pavilion burned down."
    :volcano => "Pliny went for a closer look."
    :sun => "Juliet got that one too, and look how she ended."
    :moon => "O, swear not by it. But you have."
    :star => "Keats wished to be as steadfast, and coughed."
    :night => "She walks in beauty like it. Byron meant me, I've always felt."
    :dawn => "Rosy-fingered, some twenty times in the Odyssey."
    :dusk => "When Minerva's owl finally gets up."
    :sky => "I have been there. It's mostly room."
    :cloud => "Lonely, said Wordsworth, who lived where they come in hundreds."
    :wind => "It bloweth where it listeth, and takes me along."
    :breeze => "Chaucer's had sweet breath. I can't speak for yours."
    :storm => "Lear went out in one without a hat."
    :thunder => "Eliot wrote down what it said, and needed footnotes."
    :lightning => "Zeus's answer to criticism."
    :rainbow => "Ask Noah which bird he sent out first. It wasn't the dove."
    :summer => "Shall you compare me to it? It seems that you shall."
    :winter => "Of our discontent, traditionally."
    :spring => "The cruellest month is in it."
    :autumn => "Season of mists, and of mellow things falling out of trees."
    :comet => "When beggars die there are none seen. I expect several."
    :shadow => "A dog I knew dropped his dinner for one. Imagine."
    :gold => "Midas thought that he wanted it too."
    :silver => "Speech is that, and silence is golden. Note who has the cheese."
    :diamond => "Forever, they say, which is longer than most compliments."
    :pearl => "Cleopatra drank one to win a bet."
    :ruby => "Wisdom is priced above it, so you are economizing."
    :sapphire => "Milton paved a throne with it, sparing no expense."
    :obsidian => "Doctor Dee saw angels in it. I'd see something better."
    :crystal => "People look into it and see what they paid for."
    :marble => "Not even that outlives a rhyme, says the rhymer."
    :stone => "An aunt of mine did something clever with those and a pitcher."
    :mountain => "Horace knew one that labored and brought forth a mouse."
    :cave => "Plato kept people in one, to make a point."
    :gravel => "Demosthenes spoke through a mouthful. I manage with cheese."
    :mud => "Your betters were made of it, by their own account."
    :emerald => "Nero watched the games through one."
    :desert => "The lone and level sands. Look on my works, {audience.address}."
    :rose => "By any other name it would be less obvious."
    :lily => "It toils not, neither does it spin. We have that in common."
    :violet => "Ophelia's all withered."
    :flower => "Full many a one is born to blush unseen. Not I."
    :oak => "Aesop has it blown over. I never trust Aesop about anyone."
    :willow => "Desdemona sang of one, and it did her no good."
    :thorn => "Wilde ran a nightingale onto one. I reread that often."
    :moss => "What one gathers by sitting still and reading."
    :grass => "All flesh is, says Isaiah. He says nothing of feathers."
    :forest => "Dante got lost in one, and we never heard the end of it."
    :ebony => "Poe's word for my cousin."
    :nightingale => "One ode, and she's been insufferable ever since."
    :lark => "Bird thou never wert, said Shelley. I've often told her so."
    :swan => "They sing only once, and you know what happens next."
    :eagle => "One dropped a tortoise on Aeschylus. Everyone's a critic."
    :hawk => "I can tell one from a handsaw in any wind."
    :owl => "A reputation built entirely on staring."
    :peacock => "A jackdaw of my acquaintance borrowed the outfit."
    :dove => "A pigeon with connections."
    :raven => "My cousin. Knows one word, and has dined out on it for years."
    :goose => "They saved Rome once, and will tell you about it."
    :lion => "I have seen how he divides a dinner."
    :cat => "It may look at a king. It may not look at me."
    :butterfly => "Or a philosopher dreaming that he's one."
    :toad => "Wears yet a precious jewel in his head. I've checked, and no."
    :tortoise => "Won a single race, by default."
    :fox => "I wondered when we'd come round to {audience.fox_pronoun}."
    :tiger => "Blake rhymed its symmetry with eye, and got away with it."
    :wolf => "A relation of yours? I'd thought he was a sheep."
    :snake => "Another who talked a lady into something over lunch."
    :gazelle => "Solomon said it first, and to several hundred wives."
    :bell => "Never send to know for whom."
    :flute => "Athena gave it up because of what it did to her cheeks."
    :harp => "David played one, and had a spear thrown at him."
    :violin => "Sheep's guts, haling souls out of men's bodies."
    :cello => "A violin that has suffered."
    :trumpet => "Ask Jericho."
    :drum => "The emptiest member of the orchestra."
    :lullaby => "The bough breaks in that one. I am on a bough."
    :symphony => "Schubert had the tact to leave one unfinished."
    :music => "The food of love. I prefer the food I have."
    :dancer => "How can we know her from the dance? She's the one with blisters."
    :honey => "Bees left it on the infant Plato's lips. Unhygienic."
    :wine => "There's truth in it, which may be why you seem so sober."
    :butter => "It wouldn't melt in your mouth, I'm sure."
    :cream => "It rises. So do I."
    :sugar => "Polonius says that we put it over the devil himself."
    :chocolate => "Montezuma took fifty cups a day."
    :lemon => "Goethe knew the land where it blooms, and wouldn't stop asking."
    :peach => "Do I dare?"
    :bread => "One can't live by it alone. One needs cheese."
    :cheese => "Now, what can have put that into your head?"
    :oil => "You would know."
    :silk => "When Julia went in it, Herrick had to lie down."
    :velvet => "There is generally an iron hand in it somewhere."
    :satin => "Silk, trying harder."
    :lace => "Holes, expensively arranged."
    :wool => "Keep it away from my eyes."
    :leather => "There's nothing like it, said the tanner in the fable."
    :gown => "The emperor's was much admired too."
    :crown => "Uneasy lies the head. I'd risk it."
    :sword => "Less mighty than the pen, and the pen came off a bird."
    :dagger => "Is this one that I see before me?"
    :arrow => "Zeno proved that it never arrives. Do get to the point."
    :shield => "Homer stops the whole war to describe one."
    :steel => "True as that, swore Troilus. To Cressida, poor boy."
    :hammer => "Nietzsche philosophized with one."
    :poem => "It should not mean, but be. You, however, should mean."
    :book => "I line my nest with the better ones."
    :library => "Borges thought that paradise would be one."
    :riddle => "If this is about the writing desk, that's my cousin."
    :dream => "Such stuff as we are made on. On, {audience.address}, not of."
    :ink => "I have drunk it, as it were."
    :angel => "Every one is terrifying, says Rilke. Do go on."
    :queen => "Off with a head or two before breakfast. I see the appeal."
    :goddess => "Mortals have been made into spiders for less."
    :phoenix => "Such a fuss about molting."
    :siren => "They were birds, originally. People forget."
    :dragon => "It sits on something yellow and is talked out of it. Absurd."
  }
}
