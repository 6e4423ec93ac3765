陳氏族譜
十七世⿰王森公，字德遠。
長子⿰口土，次子⿰口士。
⿰王⿱木林公葬於祖山。
三子⿱⿰日，早卒。
