# A component, and then its parts.
林 ⿰木木
森 ⿱木林
明 ⿰日月
炎 ⿱火火
