// The catalog that comes with the page.
import ./catalog_reader { read_catalog }
import ./scenes { Kind, Scene }

const words_text: Str = embed "catalog/words.txt"
const synonyms_text: Str = embed "catalog/synonyms.txt"
const general_text: Str = embed "catalog/general.txt"
const fables_text: Str = embed "catalog/fables.txt"
const stock_text: Str = embed "catalog/stock.txt"
const sayings_text: Str = embed "catalog/sayings.txt"

pub const catalog = read_catalog(words_text, general_text, synonyms_text, [
  (Kind.saying, sayings_text),
  (Kind.fable, fables_text),
  (Kind.stock, stock_text),
])

// A notebook may name a scene that has since left the catalog, which then goes by its id.
pub fn scene_title(id: Str) -> Text {
  catalog.scenes.first_where(scene => scene.id == id)?.title else id
}

// The subjects that "Surprise me" chooses from.
pub const headlines: List<Text> = [
  "airline", "artificial intelligence", "austerity", "big tech", "billionaire", "budget",
  "censorship", "childcare", "christmas", "climate", "coalition", "corruption", "cost of living",
  "crypto", "drought", "election", "electric car", "fashion", "fishing", "flood", "football",
  "hacking", "health care", "heatwave", "housing", "inflation", "lobbying", "migration",
  "misinformation", "monarchy", "nuclear power", "oil", "olympics", "pandemic", "peace talks",
  "pension", "plastic", "potholes", "privacy", "railway", "recession", "scandal", "school",
  "sewage", "social media", "space", "stock market", "strike", "student loan", "tax", "tourism",
  "trade war", "traffic", "war", "wildfire",
]
