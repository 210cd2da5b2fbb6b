// The built-in word lists. The nights go through them in this order, and then start again.
import ./alphabet { Word }

pub data Subject { title: Text, words: List<Word> }

fn subject(title: Str, words: Str) -> Subject {
  Subject { title, words: words.words().list().map(word => Word.of(word) else panic("not a word")) }
}

pub const subjects: List<Subject> = [
  subject(
    "Sounds of jazz",
    """
      BLUES CHORD CLEF CROON ENCORE FUNK GROOVE GROWL JAM JAZZ MAJOR MINOR MURMUR MUSE PULSE
      RIFF SCALE SCAT SHARP SLUR SOLO SONG SOUL SWING TEMPO TUNE VAMP VERSE
      """,
  ),
  subject(
    "The night sky",
    """
      AURORA COMET COSMOS CRUX CUSP DAWN DUSK GLEAM GLOW LUNAR LYRA MARS MOON NEBULA NOVA ORB
      ORBIT ORION PLUTO SATURN SPACE STARS URSA VEGA VENUS
      """,
  ),
  subject(
    "Night creatures",
    """
      BADGER CRANE CROW CUB FERRET GECKO GRUB HAWK HERON HOUND JAGUAR LEMUR LOON LYNX MOTH
      MOUSE OWL PUMA RAVEN SKUNK SLUG SWAN TOMCAT WOLF WREN
      """,
  ),
  subject(
    "The big city",
    """
      ALLEY AVENUE BUS CAB CLUB CORNER CROWD CURB DINER FERRY HARBOR HOTEL LAMP MURAL NEON
      PLAZA SIREN SQUARE SUBWAY TAXI TOWER TRAIN TRAM UPTOWN
      """,
  ),
  subject(
    "Supper is served",
    """
      BEANS BREAD CAJUN CLAMS CORN CRAB CREAM CURRY GRAVY GRITS GUMBO MELON OKRA OYSTER PEACH
      PECAN PRAWN SALMON SAUCE SOUP STEAK SYRUP WAFFLE YAMS
      """,
  ),
  subject(
    "On the dance floor",
    """
      BOSSA BOUNCE CANCAN CLAP CURL GLIDE JIVE JUMP LINDY MAMBO POLKA RUMBA SALSA SAMBA SNAP
      SPIN STOMP STRUT SWAY SWOOP TANGO TWIRL WALTZ WHIRL
      """,
  ),
  subject(
    "Stormy weather",
    """
      BALMY BREEZE CALM CLOUD COLD CUMULUS DRIZZLE FLASH FLURRY FROST GALE GLOOM GUST HAZE
      MIST POUR SHOWER SLEET SNOW SQUALL STORM SUN SUNNY THAW
      """,
  ),
  subject(
    "Behind the bar",
    """
      AMARO CAVA CIDER CORK FIZZ FLASK GIN GLASS GROG GULP LAGER LEMON LIME MALT OLIVE PUNCH
      RUM SHAKER SLURP SODA SOUR TONIC VODKA WINE
      """,
  ),
  subject(
    "Matters of the heart",
    """
      ADORE AMOUR BLUSH CARESS CHARM CRUSH CUPID DARLING DREAM FLAME FLIRT HEART HONEY KISS
      LOVE LOVER LURE ROSES SIGH SPARK SUGAR SWOON VOWS YEARN
      """,
  ),
  subject(
    "Beyond the sea",
    """
      ANCHOR CANOE CORAL COVE DUNE GULF GULL KELP LAGOON MAST OCEAN PEARL REEF SAIL SCULL SEAL
      SHARK SHELL SHORE SLOOP SURF SWELL WAVES WHALE
      """,
  ),
  subject(
    "In the band",
    """
      BANJO BASS BONGO BRASS CAJON CELLO COMBO CONGA CORNET CYMBAL DRUMS DUO FLUTE GUITAR KEYS
      ORGAN PIANO REED SAX SNARE STRUM TUBA VIBES VIOLA
      """,
  ),
  subject(
    "Dressed to the nines",
    """
      BERET CANE CAP CAPE CLASP CLOAK CRAVAT CUFFS GLOVE GOWN JEWEL LACE LAPEL PEARLS PLUME
      SATIN SCARF SHAWL SILK SPATS SPURS SUEDE TUXEDO VELVET
      """,
  ),
]
