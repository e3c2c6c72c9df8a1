// Books and rows that the tests in this folder share.
import ../samples { history_header, schemes_header }
import ./helpers { Files }

pub const new_book: Files = [("book/history.csv", history_header)]

pub const schemes = schemes_header + "core,5,2,14,10\n"
