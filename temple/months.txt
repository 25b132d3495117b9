# The temple's table of lunar months, with one line for each lunar year, in order:
#
#   the solar date of 正月初一, the solar date of 立春, and the number of days in each month
#
# A leap month is marked with +, and comes after the month whose number it shares.
#
# This sample was calculated from the new moons and solar terms, for UTC+8 (before 1929, for local
# time in Beijing, as the almanacs were). Check it against the temple's own almanac.
1912-02-18  1912-02-05  30 29 30 29 29 30 29 29 30 30 29 30
1913-02-06  1913-02-04  30 30 29 30 29 29 30 29 29 30 29 30
1914-01-26  1914-02-04  30 30 29 30 29 +30 29 30 29 29 30 29 30
1915-02-14  1915-02-05  30 29 30 30 29 30 29 30 29 30 29 29
1916-02-03  1916-02-05  30 30 29 30 29 30 30 29 30 29 30 29
1917-01-23  1917-02-04  30 29 +29 30 29 30 30 29 30 30 29 30 29
1918-02-11  1918-02-04  30 29 29 30 29 30 29 30 30 29 30 30
1919-02-01  1919-02-05  29 30 29 29 30 29 29 +30 30 29 30 30 30
1920-02-20  1920-02-05  29 30 29 29 30 29 29 30 29 30 30 30
1921-02-08  1921-02-04  30 29 30 29 29 30 29 29 30 29 30 30
1922-01-28  1922-02-04  30 29 30 30 29 +29 30 29 29 30 29 30 30
1923-02-16  1923-02-05  29 30 30 29 30 29 30 29 29 30 29 30
1924-02-05  1924-02-05  29 30 30 29 30 30 29 30 29 30 29 29
1925-01-24  1925-02-04  30 29 30 29 +30 30 29 30 30 29 30 29 30
1926-02-13  1926-02-04  29 29 30 29 30 29 30 30 29 30 30 29
1927-02-02  1927-02-05  30 29 29 30 29 30 29 30 29 30 30 30
1928-01-23  1928-02-05  29 30 +29 29 30 29 29 30 29 30 30 30 30
1929-02-10  1929-02-04  29 30 29 29 30 29 29 30 29 30 30 30
1930-01-30  1930-02-04  29 30 30 29 29 30 +29 29 30 29 30 30 29
1931-02-17  1931-02-05  30 30 29 30 29 30 29 29 30 29 30 29
1932-02-06  1932-02-05  30 30 30 29 30 29 30 29 29 30 29 30
1933-01-26  1933-02-04  29 30 30 29 30 +30 29 30 29 30 29 29 30
1934-02-14  1934-02-04  29 30 29 30 30 29 30 29 30 30 29 30
1935-02-04  1935-02-05  29 29 30 29 30 29 30 30 29 30 30 29
1936-01-24  1936-02-05  30 29 29 +30 29 29 30 30 29 30 30 30 29
1937-02-11  1937-02-04  30 29 29 30 29 29 30 29 30 30 30 29
1938-01-31  1938-02-04  30 30 29 29 30 29 29 +30 29 30 30 29 30
1939-02-19  1939-02-05  30 30 29 29 30 29 29 30 29 30 29 30
1940-02-08  1940-02-05  30 30 29 30 29 30 29 29 30 29 30 29
1941-01-27  1941-02-04  30 30 29 30 30 29 +30 29 29 30 29 30 29
1942-02-15  1942-02-04  30 29 30 30 29 30 29 30 29 30 29 30
1943-02-05  1943-02-05  29 30 29 30 29 30 30 29 30 29 30 29
1944-01-25  1944-02-05  30 29 30 29 +30 29 30 29 30 30 29 30 30
1945-02-13  1945-02-04  29 29 30 29 29 30 29 30 30 30 29 30
1946-02-02  1946-02-04  30 29 29 30 29 29 30 29 30 30 29 30
1947-01-22  1947-02-04  30 30 +29 29 30 29 29 30 29 30 29 30 30
1948-02-10  1948-02-05  30 29 30 29 30 29 29 30 29 30 29 30
1949-01-29  1949-02-04  30 29 30 30 29 30 29 +29 30 29 30 29 30
1950-02-17  1950-02-04  29 30 30 29 30 30 29 29 30 29 30 29
1951-02-06  1951-02-04  30 29 30 30 29 30 29 30 29 30 29 30
1952-01-27  1952-02-05  29 30 29 30 29 +30 29 30 30 29 30 29 30
1953-02-14  1953-02-04  29 30 29 29 30 30 29 30 30 29 30 29
1954-02-03  1954-02-04  30 29 30 29 29 30 29 30 30 29 30 30
1955-01-24  1955-02-04  29 30 29 +30 29 29 30 29 30 29 30 30 30
1956-02-12  1956-02-05  29 30 29 30 29 29 30 29 30 29 30 30
1957-01-31  1957-02-04  30 29 30 29 30 29 29 30 +29 30 29 30 29
1958-02-18  1958-02-04  30 30 30 29 30 29 29 30 29 30 29 30
1959-02-08  1959-02-04  29 30 30 29 30 29 30 29 30 29 30 29
1960-01-28  1960-02-05  30 29 30 29 30 30 +29 30 29 30 29 30 29
1961-02-15  1961-02-04  30 29 30 29 30 29 30 30 29 30 29 30
1962-02-05  1962-02-04  29 30 29 29 30 29 30 30 29 30 30 29
1963-01-25  1963-02-04  30 29 30 29 +29 30 29 30 29 30 30 30 29
1964-02-13  1964-02-05  30 29 30 29 29 30 29 30 29 30 30 30
1965-02-02  1965-02-04  29 30 29 30 29 29 30 29 29 30 30 29
1966-01-21  1966-02-04  30 30 30 +29 30 29 29 30 29 29 30 30 29
1967-02-09  1967-02-04  30 30 29 30 30 29 29 30 29 30 29 30
1968-01-30  1968-02-05  29 30 29 30 30 29 30 +29 30 29 30 29 30
1969-02-17  1969-02-04  29 30 29 30 29 30 30 29 30 29 30 29
1970-02-06  1970-02-04  30 29 29 30 29 30 30 29 30 30 29 30
1971-01-27  1971-02-04  29 30 29 29 30 +29 30 29 30 30 30 29 30
1972-02-15  1972-02-05  29 30 29 29 30 29 30 29 30 30 29 30
1973-02-03  1973-02-04  30 29 30 29 29 30 29 29 30 30 29 30
1974-01-23  1974-02-04  30 30 29 30 +29 29 30 29 29 30 30 29 30
1975-02-11  1975-02-04  30 30 29 30 29 29 30 29 29 30 29 30
1976-01-31  1976-02-05  30 30 29 30 29 30 29 30 +29 29 30 29 30
1977-02-18  1977-02-04  30 29 30 30 29 30 29 30 29 30 29 29
1978-02-07  1978-02-04  30 29 30 30 29 30 30 29 30 29 30 29
1979-01-28  1979-02-04  30 29 29 30 29 30 +30 29 30 30 29 30 29
1980-02-16  1980-02-05  30 29 29 30 29 30 29 30 30 29 30 30
1981-02-05  1981-02-04  29 30 29 29 30 29 29 30 30 29 30 30
1982-01-25  1982-02-04  30 29 30 29 +29 30 29 29 30 29 30 30 30
1983-02-13  1983-02-04  30 29 30 29 29 30 29 29 30 29 30 30
1984-02-02  1984-02-04  30 29 30 30 29 29 30 29 29 30 +29 30 30
1985-02-20  1985-02-04  29 30 30 29 30 29 30 29 29 30 29 30
1986-02-09  1986-02-04  29 30 30 29 30 30 29 30 29 30 29 29
1987-01-29  1987-02-04  30 29 30 29 30 30 +29 30 30 29 30 29 29
1988-02-17  1988-02-04  30 29 30 29 30 29 30 30 29 30 30 29
1989-02-06  1989-02-04  30 29 29 30 29 30 29 30 29 30 30 30
1990-01-27  1990-02-04  29 30 29 29 30 +29 29 30 29 30 30 30 30
1991-02-15  1991-02-04  29 30 29 29 30 29 29 30 29 30 30 30
1992-02-04  1992-02-04  29 30 30 29 29 30 29 29 30 29 30 30
1993-01-23  1993-02-04  29 30 30 +29 30 29 30 29 29 30 29 30 29
1994-02-10  1994-02-04  30 30 30 29 30 29 30 29 29 30 29 30
1995-01-31  1995-02-04  29 30 30 29 30 29 30 30 +29 29 30 29 30
1996-02-19  1996-02-04  29 30 29 30 30 29 30 29 30 30 29 29
1997-02-07  1997-02-04  30 29 30 29 30 29 30 30 29 30 30 29
1998-01-28  1998-02-04  30 29 29 30 29 +29 30 30 29 30 30 29 30
1999-02-16  1999-02-04  30 29 29 30 29 29 30 29 30 30 30 29
2000-02-05  2000-02-04  30 30 29 29 30 29 29 30 29 30 30 29
2001-01-24  2001-02-04  30 30 29 30 +29 30 29 29 30 29 30 29 30
2002-02-12  2002-02-04  30 30 29 30 29 30 29 29 30 29 30 29
2003-02-01  2003-02-04  30 30 29 30 30 29 30 29 29 30 29 30
2004-01-22  2004-02-04  29 30 +29 30 30 29 30 29 30 29 30 29 30
2005-02-09  2005-02-04  29 30 29 30 29 30 30 29 30 29 30 29
2006-01-29  2006-02-04  30 29 30 29 30 29 30 +29 30 30 29 30 30
2007-02-18  2007-02-04  29 29 30 29 29 30 29 30 30 30 29 30
2008-02-07  2008-02-04  30 29 29 30 29 29 30 29 30 30 29 30
2009-01-26  2009-02-04  30 30 29 29 30 +29 29 30 29 30 29 30 30
2010-02-14  2010-02-04  30 29 30 29 30 29 29 30 29 30 29 30
2011-02-03  2011-02-04  30 29 30 30 29 30 29 29 30 29 30 29
2012-01-23  2012-02-04  30 29 30 30 +29 30 29 30 29 30 29 30 29
2013-02-10  2013-02-04  30 29 30 29 30 30 29 30 29 30 29 30
2014-01-31  2014-02-04  29 30 29 30 29 30 29 30 30 +29 30 29 30
2015-02-19  2015-02-04  29 30 29 29 30 29 30 30 30 29 30 29
2016-02-08  2016-02-04  30 29 30 29 29 30 29 30 30 29 30 30
2017-01-28  2017-02-03  29 30 29 30 29 29 +30 29 30 29 30 30 30
2018-02-16  2018-02-04  29 30 29 30 29 29 30 29 30 29 30 30
2019-02-05  2019-02-04  30 29 30 29 30 29 29 30 29 29 30 30
2020-01-25  2020-02-04  29 30 30 30 +29 30 29 29 30 29 30 29 30
2021-02-12  2021-02-03  29 30 30 29 30 29 30 29 30 29 30 29
2022-02-01  2022-02-04  30 29 30 29 30 30 29 30 29 30 29 30
2023-01-22  2023-02-04  29 30 +29 29 30 30 29 30 30 29 30 29 30
2024-02-10  2024-02-04  29 30 29 29 30 29 30 30 29 30 30 29
2025-01-29  2025-02-03  30 29 30 29 29 30 +29 30 29 30 30 30 29
2026-02-17  2026-02-04  30 29 30 29 29 30 29 29 30 30 30 29
2027-02-06  2027-02-04  30 30 29 30 29 29 30 29 29 30 30 29
2028-01-26  2028-02-04  30 30 30 29 30 +29 29 30 29 29 30 30 29
2029-02-13  2029-02-03  30 30 29 30 29 30 29 30 29 29 30 30
2030-02-03  2030-02-04  29 30 29 30 30 29 30 29 30 29 30 29
2031-01-23  2031-02-04  29 30 30 +29 30 29 30 30 29 30 29 30 29
2032-02-11  2032-02-04  30 29 29 30 29 30 30 29 30 30 29 30
2033-01-31  2033-02-03  29 30 29 29 30 29 30 29 30 30 30 +29 30
2034-02-19  2034-02-04  29 30 29 29 30 29 30 29 30 30 29 30
2035-02-08  2035-02-04  30 29 30 29 29 30 29 29 30 30 29 30
2036-01-28  2036-02-04  30 30 29 30 29 29 +30 29 29 30 29 30 30
2037-02-15  2037-02-03  30 30 29 30 29 29 30 29 29 30 29 30
2038-02-04  2038-02-04  30 30 29 30 29 30 29 30 29 29 30 29
2039-01-24  2039-02-04  30 30 29 30 30 +29 30 29 30 29 30 29 29
2040-02-12  2040-02-04  30 29 30 30 29 30 29 30 30 29 30 29
2041-02-01  2041-02-03  29 30 29 30 29 30 30 29 30 30 29 30
2042-01-22  2042-02-04  29 30 +29 29 30 29 30 29 30 30 29 30 30
2043-02-10  2043-02-04  29 30 29 29 30 29 29 30 30 29 30 30
2044-01-30  2044-02-04  30 29 30 29 29 30 29 +29 30 29 30 30 30
2045-02-17  2045-02-03  30 29 30 29 29 30 29 29 30 29 30 30
2046-02-06  2046-02-04  30 29 30 29 30 29 30 29 29 30 29 30
2047-01-26  2047-02-04  30 29 30 30 29 +30 29 30 29 29 30 29 30
2048-02-14  2048-02-04  29 30 30 29 30 30 29 30 29 29 30 29
2049-02-02  2049-02-03  30 29 30 29 30 30 29 30 30 29 30 29
2050-01-23  2050-02-03  29 30 29 +30 29 30 29 30 30 29 30 30 29
