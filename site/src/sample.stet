// Three rows of invented people. Row A has an unmarked grave, row B has a memorial to someone who
// was never buried, and row C is numbered properly but has troubles of its own.

pub const register = """
  Plot, Name, Year
  A1, Josiah Pennick, 1868
  A2, Margaret Ellwood, 1871
  A2, Thomas Ellwood, 1884
  A3, Ann Clark, 1873
  A4, William Henry Tasker, 1875
  A5, Lydia Sowerby, 1876, an infant
  A6, Enoch Thwaite, 1878
  A7, Harriet Lomas, 1879
  A8, Caleb Orrell, 1881
  A9, Phoebe Garside, 1883
  A10, Silas Wray, 1885
  A10, Dorcas Wray, 1902
  A11, Edmund Harker, 1887
  A12, Catherine Noakes, 1890
  A13, Abel Rudkin, 1891
  A14, Tabitha Finch, 1893

  B1, George Maltby, 1894
  B2, Eliza Dunnock, 1895
  B3, Reuben Askew, 1897
  B4, Martha Quill, 1899
  B4, Arthur Quill, 1921
  B5, Isaac Bellamy, 1901
  B6, Nora Tindall, 1903
  B7, vacant
  B8, Walter Crake, 1906
  B9, Edith Sallow, 1908

  C1, Percy Holroyd, 1910
  C2, Agnes Verrill, 1911
  C3, Albert Stroud, 1913
  C4, Violet Ames, 1914
  C5, Leonard Fitch, 1916
  C6, Mabel Kitson, 1918
  C7, Herbert Yeadon, 1919
  C8, Ivy Marchant, 1922
  C9, Frank Oddie, 1924
  C10, Winifred Lacey, 1926
  """

pub const walk = """
  Row A
  1 Josiah Pennick 1868
  2 Marg?ret Ellw??d 1871
  & Thos. Ellwood 1884
  3 Anne Clarke 1873
  4 Wm. H. Tasker 1801-1875
  5 Enoch Thwaite 1878
  6 Har??et Lomas 187?
  7 Caleb Orrell 1881
  8 Phebe Garside 1883
  9 Rev. Silas Wray 1885
  & Dorcas, his wife 1902
  10 Edm?nd H?rker 1887
  11 Katherine Noakes 1890
  12 Abel Rudkin 1890
  13 Tabitha Finch 1893

  Row B
  1 Geo. Maltby 1894
  2 Eliza Dunnock 1895
  3 Samuel Dunnock 1896, lost at sea
  4 Reuben Askew 1897
  5 Martha Quill 1899
  6 Is??c Bell?my 1901
  7 Nora Tindall 1903
  8 no stone
  9 Walter Crake 1906
  10 Edith Sallow 1908

  Row C
  1 Percy Holroyd 1910
  2 Agnes Verrill 1911
  3 no stone, a low mound
  4 V????? ???? 19??
  5 Leonard Fitch 1916
  6 Herbert Yeadon 1919
  7 Mabel Kitson 1918
  8 Ivy Marchant 1922
  9 Frank Oddie 1942
  10 Winifred Lacey 1926
  """
