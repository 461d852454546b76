†ˆõK¸Ã
¥p9D—ß¨æ$fO™ä²ªå(_7áˆÜnÄHÏ