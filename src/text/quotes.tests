const sheet = "Write at most twenty-five\npages (7,500 words) by 12 March 2027. Don’t copy."

expect Quotable(sheet).has(each(sheet, "write at most twenty-five pages", "Don't  copy.\n"))
expect not Quotable(sheet).has(each("Write a poem", "rite", "500 words", "2 March 2027"))
expect not Quotable(sheet).has(each("five pages", "twenty-five pages", "by 12 March"))
