// What each step of a search costs, in units of effort. Changing any of these moves the point at
// which a large search stops, and so may change the plan that it prints.
import ./fraction { Fraction }

// ## Listing half trains

// Going through every size that there could be, to see which the drawer has.
pub const reading_the_drawer = 25_000

// Making room for one more pass over the products, however few there are.
pub const starting_a_pass = 300

// Each product is merged in every pass, as are about as many of fewer wheels, and then it's kept.
pub fn each_product(passes: Int) -> Int { 2 * passes + 1 }

// ## Factoring a product into wheels

pub const starting_to_factor = 60
pub const trying_a_size = 10
pub const adding_a_wheel = 100

// Checking a product's factorings against the stock, and sorting them by their teeth.
pub fn sorting_factorings(count: Size) -> Int { 200 * (count + 1) }

// ## Listing trains

// Working out the window of ratios, and sliding it along every `step`th product.
pub fn scanning(products: Size, step: Int) -> Int { 1000 + 12 * products / step }

// Working out a score and sorting it among others, which grows with the digits of its miss.
pub fn scoring(miss: Fraction) -> Size { 2500 + 4 * miss.denominator.magnitude.bit_length() }

// Comparing a score with the bar, and no more.
pub fn comparing(miss: Fraction) -> Size { scoring(miss) / 4 }

// ## Sharing the drawer out

// Picking the planet that goes next, and seeing that the wheels are steep enough.
pub const choosing_a_seat = 500

// Finding a train's scarce wheels, and whether another train has tried the same.
pub const weighing_a_train = 300

// Taking a train's wheels from the stock, and seeing that the rest are steep enough.
pub const trying_a_train = 1000

// Copying a seat, and checking each of its trains against the stock.
pub fn narrowing(trains: Size) -> Int { 100 + 30 * trains }

// Finding the smallest wheels that are left, and adding up the teeth of each train.
pub fn bounding_teeth(trains: Int) -> Int { 1000 + 15 * trains }
