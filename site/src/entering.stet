// How the designer writes numbers.
import browser

// This goes by the browser's language, as Stet's own fields do. `locale` goes by the page's.
pub var has_decimal_comma = NumberFormat(window.navigator.language).format(1.5).has(',')
