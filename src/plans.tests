// Lets a test start from the text of a plan.
import ./book { Book }
import ./book_picture
import ./contents { Favorites }
import ./plan

pub fn favorites_of(plan_text: Str) -> Favorites { Favorites(plan.parse(plan_text)) }

pub fn book_of(plan_text: Str) -> Book { Book(favorites_of(plan_text)) }

// The SVG of each page, in order.
pub fn page_pictures_of(plan_text: Str) -> List<Text> {
  made = book_of(plan_text)
  List.filled_by(made.page_count(), index => book_picture.draw(made.page(index + 1)))
}
