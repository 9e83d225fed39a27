// Made-up invoices to practice on.

pub const stationery = """
  HARBOR OFFICE SUPPLIES LTD
  14 Quay Street, Bristol BS1 4DB

  Invoice no: INV-20418
  Date: 6 January 2027
  Order no: PO-7731

  Description          Qty    Price    Amount
  Copier paper, A4      10     4.25     42.50
  Toner cartridge        2    52.50    1O5.00
  Braille labels         3    12.00     86.00
  Desk lamp              1    27.90     27.90

  Subtotal                             211.40
  VAT 20%                               42.28
  Delivery                              13.00
  Handling                               3.00
  T0TAL                               £274.68

  Please quote INV-20413 when you pay.
  Remittance slip for invoice INV-20418
  """

pub const plumber = """
  Delgado & Daughters Plumbing
  lnvoice 7O562          Account 5519-0834
  Amount due: $448.50

  Qty  Description          Rate       Amount
  2.5  Labor, hours       $90.00      $225.00
  l    Mixer tap         $120.00      S120.00
  4    Copper e1bow        $4.50       $1B.00
  3    Valve              $45.00       $13500

  Subtotal                            $498.00
  Sales tax 8.5%                       $42.33
  Total                               $540.33
  Deposit paid                         $91.83
  Balance due                         $448.50

  Write account 5519-834 on your check.
  """
