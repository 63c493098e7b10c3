# Canção do exílio (Gonçalves Dias, 1843)
*Mi/nha *ter/ra *tem pal/*mei/ras,
*On/de *can/ta o Sa/bi/*á;
As *a/ves, que a/*qui gor/*jei/am,
*Não gorjeiam *co/mo *lá.

*Nos/so *céu tem *mais es/*tre/las,
*Nos/sas *vár/ze/as *têm mais *flo/res,
*Nos/sos *bos/ques têm mais *vi/da,
*Nos/sa vida mais a/*mo/res.
