// No remark is ever dropped, so these keep a game from growing without end.

// What each person may send in a game, whether or not they leave and come back.
pub const max_remarks_each = 100

// What everyone together may send until the bargaining opens, since any number of people can come
// and go before then.
pub const max_remarks_before_opening = 200
