v2 p1 1755 m 20may Wm Hartley + Mary Sugden, by banns
1757 11oct Tho Pickles + Eliz Horsfall
p2 1761 24mar Jno Whitaker + Susannah Clegg, by licence
p3 1766 6may Abm Greenwood + Hannah Holt
1770 17apr Robt Smith + Ellen Akroyd
p4 1779 25may John Hartley + Betty Pickles, both signed

v3 p1 1754 d 2feb Agnes wid Hy Lumb 81y
1758 19nov Peter s Geo Thompson, smallpox
p2 1760 7jan Edwd Clegg 70y, parish clerk
1763 30sep * *, a stranger found on the moor
p3 1767 21dec Tho s Tho Pickles inf
1770 4mar Judith Horsfall 66y
p4 1771 12aug Geo Thomson 52y, miller
1773 3feb Saml s Abm Greenwood inf
p5 1776 15jun Alice Whittaker 4y
1779 28oct Mary w Wm Hartley
p6 1781 9apr Nathl Akroyd 59y

v1 p1 1753 b 14jan Peter s Geo + Margt Thompson, miller
8jul Lydia d Josh + Ann Lumb
1755 2mar Jane d Geo + Peggy Thomson
p2 1756 4apr John s Wm + Mary Hartley, weaver
1757 15may Geo s Geo + Margt Thompson
p3 1758 12mar Ann d Wm + Mary Hartly
27aug Betty d Tho + Eliz Pickles, of Far Intake
p4 1760 18may Wm s Wm + Mary Hartley
22jun Jonas s Tho + Eliz Pickles
1761 1nov Ruth d Judith Lumb, base born
p5 1762 7feb Jas s Jno + Susannah Whitaker
10oct Jonas s Tho + Betty Pickels
p6 1764 8apr Susan d John + Susan Whittaker
2dec Martha d Tho + Eliz Pickles
1765 13jan Tho s Willm + Mary Heartley
p7 1767 22feb Sarah d Wm + Mary Hartley
29mar Tho s Tho + Eliz Pickles
5apr Isaac s Abm + Hannah Greenwood, mason
p8 1769 19feb Tho s Tho + Eliz Pickles
14may Ruth d Abm + Hannah Greenwood
25jun Jos s Wm + Mary Hartley
p9 1770 15jul Richd s Jno + Susannah Whitaker
1771 10mar Henry s Robt + Ellen Smith, farrier
2jun Hannah d Abm + Hannah Greenwood
p10 1772 16aug Alice d Jno + Susannah Whitaker
1773 4apr Nancy d Robt + Ellen Smyth
p11 1774 9oct Mark s Jno + Susannah Whitaker, twin
9 Matt s ", twin
20nov Abm s Abm + Hannah Greenwood
1775 7may Jas s Robt + Ellen Smith
p12 1777 13jul Esther d Robt + Nelly Smith
1778 1feb Rachel d Abm + Hannah Greenwood
p13 1780 19mar Wm s John + Betty Hartley, weaver
30jul Benj s Abm + Hannah Greenwood
1oct Dan s Robt + Eleanor Smythe
1782 1_apr Mary d Jno + Eliz H_rtley?, damp stain
