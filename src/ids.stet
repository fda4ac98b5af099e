// The names that link the records of the books. They're compared exactly as they're written.

pub type CompanyId = distinct Text
pub type ProductId = distinct Text
pub type Category = distinct Text
