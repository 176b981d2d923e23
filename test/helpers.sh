# What the scripts here share. It has no #! line, so it isn't run as a test.

# Runs the awk program $1, which may call month(n) for the month that's n after 2027-01.
awk_with_months() {
  awk 'function month(n) { return sprintf("%d-%02d", 2027 + int(n / 12), n % 12 + 1) }'"
$1"
}
