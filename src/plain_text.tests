test "a control character becomes a space" { expect tidy("Dig\u{1}\u{7f}deep") == "Dig deep" }
