# Robin matches four descendants of Ada and Bert Hale.
woman Ada Hale, born 1898, died 1975
man Bert Hale, born 1895, died 1961

woman Cora, born 1920, died 2004, child of Ada Hale and Bert Hale
man Dan, born 1923, died 1990, child of Ada Hale and Bert Hale
man Ed, born 1927, died 1951, child of Ada Hale and Bert Hale

woman Fay, born 1944, child of Cora, shares 455
man Gus, born 1948, child of Dan, living
man Hal, born 1951, died 2019, child of Dan
woman Ivy, born 1950, child of Ed, shares 390

man Jon, born 1970, child of Fay, shares 240
woman Kim, born 1974, child of Gus, living
woman Lea, born 1979, child of Hal, living
man Max, born 2001, child of Lea, shares 205

match Robin, born 1982

place child of Gus
place child of Hal
place grandchild of Cora
place great-grandchild of Ada Hale and Bert Hale
place child of Ed
place child of Kim
