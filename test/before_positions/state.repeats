—¦Ђ·уёzёЧ†З"мЋвч2°c«—Z©ЖUЏ!‰кYМWї_;