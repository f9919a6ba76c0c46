import ./samples { Sample }

const out: Task = :duty(0)
const back: Task = :duty(1)

fn two_trains() -> Fleet {
  Sample {
    trains: "T1,a,Depot; T2,a,Depot",
    duties: "out,Depot,City,500,,; back,City,Depot,700,,",
  }.fleet()
}

// T1 runs out and back, and then has a two-day visit. T2 stands spare.
fn busy_board(fleet: Fleet) -> Board {
  var board = Board(fleet)
  board.assign(0, 0, out)
  board.assign(0, 1, back)
  expect board.book_visit(fleet, 0, 1, 2)
  board
}

fn trade_between(board: Board, own: Size, partner: Size) -> Trade {
  var trade = Trade()
  trade.begin(board, own, partner)
  trade
}

test "a seamless swap runs from one meeting of the trains to the next" {
  fleet = two_trains()
  is_seamless = each(true, false)
  var trade = trade_between(busy_board(fleet), 0, 1)
  trade.swap_days(fleet, 1, 2, is_seamless)
  expect trade.partner.tasks[..3] == [if is_seamless { out } else { :spare }, back, :spare]
}

test "a swap moves a whole visit, and needs no other bay" {
  fleet = two_trains()
  var board = busy_board(fleet), trade = trade_between(board, 0, 1)
  day = each(2, 3)
  trade.swap_days(fleet, day, day + 1, false)
  expect trade.fits_bays(board)
  trade.apply(edit board)
  expect board.tasks[0][..4] == [out, back, :spare, :spare]
  expect board.tasks[1][..4] == [:spare, :spare, :visit(1, 1), :visit(1, 0)]
  expect board.free_bays[..5] == [1, 1, 0, 0, 1]
}

test "a new visit needs a free bay" {
  fleet = two_trains()
  board = busy_board(fleet)
  day = each(3, 4)
  var trade = trade_between(board, 1, 1)
  expect trade.put_visit(fleet, 0, day)
  expect trade.fits_bays(board) == (day == 4)
}

test "a task that's replaced gives back its duty or its bays" {
  fleet = two_trains()
  var board = busy_board(fleet), trade = trade_between(board, 0, 0)
  expect trade.put_visit(fleet, 0, 0) and trade.put_duty(fleet, 0, 3)
  trade.apply(edit board)
  expect board.tasks[0][..4] == [:visit(0, 0), back, :spare, out]
  expect board.open_duties[0].sorted() == [0, 1] and board.open_duties[3] == [1]
  expect board.free_bays[..4] == [0, 1, 1, 1]
}
