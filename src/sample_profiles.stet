// The animals that samples.stet loads.
import ../share/profile { Details }

pub type Stage = draft | submitted | available | held

// `months` is the animal's age.
pub data Sample { details: Details, months: Int, stage: Stage = :available }

pub const all: List<Sample> = [
  Sample {
    details: Details {
      name: "Barnaby",
      species: :dog,
      sex: :male,
      coat: :brown,
      breed: "Beagle mix",
      good_with: [:children, :dogs],
      headline: "Ten years of practice at being a good boy",
      story: "Barnaby walks slowly, smells everything and sleeps with one paw over his nose. He'd like a garden and someone who is home for lunch.",
    },
    months: 123,
  },
  Sample {
    details: Details {
      name: "Miso",
      species: :cat,
      sex: :female,
      coat: :ginger,
      breed: "Tabby",
      good_with: [:cats, :children],
      headline: "Does the talking for both of them",
      story: "Miso greets everyone at the door and narrates her day. She won't settle at night until Tofu is in the basket too.",
    },
    months: 50,
  },
  Sample {
    details: Details {
      name: "Tofu",
      species: :cat,
      sex: :male,
      coat: :white,
      breed: "Shorthair",
      good_with: [:cats, :children],
      headline: "Shy at first, then a lap for life",
      story: "Tofu lets his sister go first. Give him a week and a warm radiator, and he'll be asleep on your knees.",
    },
    months: 50,
  },
  Sample {
    details: Details {
      name: "Clover",
      species: :rabbit,
      sex: :female,
      coat: :gray,
      breed: "Dutch",
      good_with: [:children],
      headline: "Will rearrange your living room",
      story: "Clover is litter trained, curious and firm about where the cushions go. She comes running for basil.",
    },
    months: 26,
  },
  Sample {
    details: Details {
      name: "Shadow",
      species: :cat,
      sex: :male,
      coat: :black,
      breed: "Shorthair",
      headline: "Easy to overlook, hard to forget",
      story: "Shadow sits at the back of his pen, so most visitors walk past. Those who stop get a slow blink and a purr like an engine.",
    },
    months: 88,
  },
  Sample {
    details: Details {
      name: "Juniper",
      species: :dog,
      sex: :female,
      coat: :cream,
      breed: "Labrador mix",
      good_with: [:children, :dogs, :cats],
      headline: "Has never met a puddle she didn't like",
      story: "Juniper knows sit, paw and how to open the treat drawer. She needs two good walks a day and a towel by the door.",
    },
    months: 20,
  },
  Sample {
    details: Details {
      name: "Pickle",
      species: :small_pet,
      sex: :male,
      coat: :ginger,
      breed: "Guinea pig",
      good_with: [:children],
      headline: "Whistles whenever the fridge opens",
      story: "Pickle is the brave one, and the first to the cucumber. He and Bean have shared a hutch all their lives.",
    },
    months: 14,
  },
  Sample {
    details: Details {
      name: "Bean",
      species: :small_pet,
      sex: :male,
      coat: :black,
      breed: "Guinea pig",
      good_with: [:children],
      headline: "A quiet soul with excellent hair",
      story: "Bean follows Pickle everywhere, about a nose behind. He'll take parsley from your hand if you sit still.",
    },
    months: 14,
  },
  Sample {
    details: Details {
      name: "Duke",
      species: :dog,
      sex: :male,
      coat: :gray,
      breed: "Staffordshire mix",
      good_with: [:children],
      headline: "Thirty kilos of lapdog",
      story: "Duke looks like a bouncer and is afraid of the vacuum cleaner. He wants to be your only pet and your whole sofa.",
    },
    months: 74,
  },
  Sample {
    details: Details {
      name: "Olive",
      species: :cat,
      sex: :female,
      coat: :gray,
      breed: "Russian Blue mix",
      good_with: [:cats],
      headline: "Seeks a sunny windowsill for her retirement",
      story: "Olive has few teeth and firm opinions. She likes soft food, the radio and being brushed behind the ears.",
    },
    months: 150,
  },
  Sample {
    details: Details {
      name: "Rocket",
      species: :dog,
      sex: :male,
      coat: :black,
      breed: "Collie mix",
      good_with: [:dogs],
      headline: "Clever enough to need a job",
      story: "Rocket learned six tricks in his first week. He'd thrive with someone who runs, hikes or keeps imaginary sheep.",
    },
    months: 9,
  },
  Sample {
    details: Details {
      name: "Hazel",
      species: :rabbit,
      sex: :female,
      coat: :brown,
      breed: "Rex",
      good_with: [:cats],
      headline: "Feels like velvet, flops like a pancake",
      story: "Hazel would rather lie beside you than be picked up. She has lived calmly with a cat.",
    },
    months: 40,
  },
  Sample {
    details: Details {
      name: "Pepper",
      species: :dog,
      sex: :female,
      coat: :white,
      breed: "Terrier mix",
      good_with: [:children],
      headline: "Small dog, large plans",
      story: "Pepper supervises the whole kennel from the top of her bed. She rides well in a car and sings along.",
    },
    months: 60,
    stage: :held,
  },
  Sample {
    details: Details {
      name: "Marmalade",
      species: :cat,
      sex: :male,
      coat: :ginger,
      breed: "Longhair",
      good_with: [:children, :cats, :dogs],
      headline: "Mostly fluff, partly springs",
      story: "Marmalade was found in a greenhouse, and has been climbing things ever since.",
    },
    months: 4,
    stage: :submitted,
  },
  Sample {
    details: Details {
      name: "Nutmeg",
      species: :dog,
      sex: :female,
      coat: :ginger,
      breed: "Spaniel mix",
    },
    months: 36,
    stage: :draft,
  },
]
