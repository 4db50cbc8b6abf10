test "a time can be typed in several ways" {
  expect clock_time(each("9:30", "09:30", "930", "0930", "9.30", " 9:30 AM ", "930am")) == 570
  expect clock_time(each("21", "9pm", "21:00")) == 21 * 60
  expect clock_time("12am") == 0 and clock_time("12:15pm") == 12 * 60 + 15
}

test "what isn't a time is refused" {
  expect clock_time(
    each("", ":", "9:", "9:5", "9:60", "24", "13pm", "0am", "-1", "+9", "12345", "é1")
  ) is none
  expect time_or_day_end("24:00") == 1440 and time_or_day_end("24:01") is none
}

test "a weekday before a time picks the nearest such day" {
  thursday = 20_825
  expect time_near(thursday, "9 pm") == thursday * 1440 + 21 * 60
  expect time_near(thursday, "Mon 9") == (thursday - 3) * 1440 + 540
  expect time_near(thursday, "sunday 9 am") == (thursday + 3) * 1440 + 540
  expect time_near(thursday, each("Mon", "x 9")) is none
}

test "a range of days may wrap around the weekend" {
  expect weekdays("sun-thursday") == [:monday, :tuesday, :wednesday, :thursday, :sunday]
  expect weekdays("Fri, Mon-Tue, tu") == [:monday, :tuesday, :friday]
  expect weekdays(each("", "t", "Mon-", "Mon Tue", "Monsoon")) is none
}

test "an offset has to be one that a clock could have" {
  expect offset(each("+5:30", "5:30", "UTC+0530")) == 330 and offset("-0:30") == -30
  expect offset("utc") == 0 and offset("-12") == -720 and offset("14") == 840
  expect offset(each("", "+", "-12:01", "14:01", "5.5", "5.50", "--5", "-+5")) is none
}

test "a date has to exist, from 1970 to 2999" {
  expect date("1970-01-01") == 0 and date("2999-12-31") is not none
  expect date(each("2027-02-29", "1969-12-31", "3000-01-01", "7/1/27")) is none
}

test "what's written reads back" (time: ClockTime, minutes: Offset, days: List<Weekday>) {
  expect clock_time(calendar.clock_text(time)) == time
  expect offset(zones.offset_text(minutes)) == minutes
  expect (weekdays(weekdays_text(days)) else []) == Weekday.all.filter(day => days.has(day))
}

test "no text crashes a reader" (text: Text) {
  _ = (clock_time(text), weekdays(text), offset(text), date(text), time_near(0, text))
}
