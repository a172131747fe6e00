
2184213496 1 

1745926310 15 Âî¿EfirstdBT1…¬(ûJl»‘Kº²ÅÀ¸Ë¼¸ENorthéEBT2…¬(ûJl»‘Kº²ÅÀ¸Ë¼¸ESouthéE

1693262832 107 Âî¿FsecondbBT1…¬(ûJl»‘Kº²ÅÀt¼¸ENorthF

1529821365 168 Âî¿GmistakebBT1…¬(ûJl»‘Kº²ÅÀt¼¸ENorthF

3952938907 230 ÂFsecondbBT1…¬(ûJl»‘Kº²ÅÀûJ¼¸ENorthF

1073078765 292 Âû»ŠEfirstBT2

769946254 322 Á9œGmistake

3856782983 349 ÂääéE¸

4127072098 375 ÂääüE¬&

2758269838 401 Á*8üE

3020719223 424 Á‚†mœFb‚Kº‚óENorthBT1ƒÀdc”›`_h0P

633330725 =482
