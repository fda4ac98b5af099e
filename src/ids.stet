// The names that link the records of the books. They're compared exactly as they're written.

pub type CompanyId = distinct Text
pub type ProductId = distinct Text
pub type Category = distinct Text

pub type Categories = List<Category> where not it.is_empty(), "can't be empty"
