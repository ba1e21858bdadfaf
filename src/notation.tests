import ./reading { fit }

test "a space or a dash is refused, since it may be meant as a blank" {
  expect parse(each("KA 18", "KA-18", "KA$", "KÄ")) fails :bad_character
  expect parse("") fails :empty
}

test "brackets don't split a part or change how gaps are numbered" {
  pattern = each("K*[2]4*1*", "[K*2][4*1*]", "K*[*]*24[*]*[1]*", "[K**24**1**]")
  expect fit("{pattern},1:2=4,2:-1=4,2:2=8", "KA2418") == 0
  expect fit(pattern, "KA2X418") is none
  expect parse("{pattern},3:1=8") fails :bad_answer
}

test "brackets that are unmatched, nested, empty or after a comma are refused" {
  reading = each(
    "[",
    "KA[*18",
    "KA]*18",
    "]KA[",
    "[KA]]",
    "[K[A]*]",
    "[[KA]]",
    "[]",
    "KA[]*",
    "[KA*,3=2]",
    "KA*,3=[2]",
    "KA*,[3=2]",
    "[KA]*,3=2,[4]=4",
  )
  expect parse(reading) fails :bad_brackets
}

test "a malformed answer is refused" {
  answer = each(
    "",
    "4",
    "4=",
    "=A",
    "0=A",
    "4=AB",
    "4=??",
    "4=*",
    "0=?",
    "2:1=?",
    "0:1=A",
    "2:1=A",
    "1:0=A",
    "1:1:1=A",
    "-9223372036854775808=A",
  )
  expect parse("K*A*8,{answer}") fails :bad_answer
}
