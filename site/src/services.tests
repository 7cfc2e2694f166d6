import ./calls { whole_share }
import ./helpers { sample_service }
import ./sample { cache, catalog, checkout, database, payments, search, storefront }

test "the sample's shares follow every route" {
  expect share(search, sample_service(search)) == whole_share
  expect share(search, sample_service(payments)) == 0
  expect share(database, sample_service(catalog)) == 0
  expect share(storefront, sample_service(cache)) == 95_000_000   // 60%, and 70% of 50%.
  expect share(checkout, sample_service(database)) == 66_000_000  // 30% of 40%, and 60% of 90%.
}
