// Folders to make volumes from. Each file is its contents, and then its names.

// The logo has two names.
pub const two_clients: List<List<Text>> = [
  ["acme's plan\n".repeat(1000), "/clients/acme/plan"],
  ["a logo", "/clients/acme/logo", "/logo"],
  ["", "/clients/zeta/empty"],
  ["our payroll\n".repeat(1000), "/payroll"],
]

pub const acme: List<List<Text>> = [
  ["TOKEN=1\n", "/acme/.env"],
  ["orders\n", "/acme/orders"],
  ["forty percent\n", "/acme/internal/margins"],
  ["report\n", "/acme/internal/final/report"],
  ["key\n", "/acme/keys/site.pem"],
  ["about the key\n", "/acme/site.pem.txt"],
  ["pay\n", "/office/payroll"],
  ["mail key\n", "/office/mail.pem"],
]

pub const linked: List<List<Text>> = [
  ["orders\n", "/clients/acme/orders"],
  ["pay\n", "/office/payroll"],
  ["a logo\n", "/office/logo", "/clients/acme/logo"],
]

pub const six_files: List<List<Text>> = [
  ["orders\n", "/acme/orders"],
  ["plans\n", "/acme/plans"],
  ["forty percent\n", "/acme/internal/margins"],
  ["pay\n", "/acme/hr/pay"],
  ["", "/beta/empty"],
  ["ledger\n", "/office/ledger"],
]

// The volume has 4 blocks of headers and tables, the client's 3, the 3 that are kept, and the free.
pub const three_each: List<List<Text>> = [
  ["key\n", "/acme/key"],
  ["orders\n", "/acme/orders"],
  ["plans\n", "/acme/plans"],
  ["ledger\n", "/office/ledger"],
  ["mail\n", "/office/mail"],
  ["payroll\n", "/office/payroll"],
]
