// What earlier versions of the page saved and said, byte for byte. Each constant has its file's
// name.

// The sample burglary as the page saved it when percentages had to be whole, before it had
// payments, and before a payment could be set by hand. All three pages gave this statement.
pub const sample_with_whole_percentages: Str = embed "sample_with_whole_percentages.json"
pub const sample_before_payments: Str = embed "sample_before_payments.json"
pub const sample_before_set_payments: Str = embed "sample_before_set_payments.json"
pub const sample_statement: Str = embed "sample_statement.txt"

// A claim with one payment, and the statement that the payment keeps.
pub const paid_before_set_payments: Str = embed "paid_before_set_payments.json"
pub const paid_statement: Str = embed "paid_statement.txt"
