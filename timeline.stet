// How both halves of a run keep time.
//
// A time is the number of steps that have been taken, and each half starts from 0. While a half is
// being worked out, what happens to the spaces is kept in lists of times, such as `wet_at`.

// Stands for a time that doesn't come, and is later than any that does.
internal const end_of_time = Int.max_value()
