// Why a title has no total. Each name is printed as it is, and README.md explains them.
pub type Reason =
  | no_quantity
  | conflicting_sizes
  | conflicting_counts
  | unclear_counts
  | each_or_total
  | bundle
  | loose_number
  | unclear_number
  | not_whole
  | too_large
  | not_utf8
  | no_title
