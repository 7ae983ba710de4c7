#!/bin/sh
# Makes a small chain in the current folder, with a release that doesn't work on the Mettler scale.
set -eu

mkdir fleet
cat > fleet/stores.csv <<'CSV'
store,till,scale,printer,covers
bath,NCR,Avery,Epson,wells
wells,NCR,Avery,Epson,
york,Toshiba,Mettler,Star,leeds
leeds,Toshiba,Avery,Epson,
hull,NCR,Mettler,Epson,
derby,NCR,Avery,Star,
truro,Toshiba,Mettler,Epson,
ely,NCR,Avery,Epson,
CSV
echo store.conf > fleet/local.txt

tail -n +2 fleet/stores.csv | while IFS=, read -r store _ scale _; do
  mkdir -p "fleet/stores/$store"
  echo "the old till software" > "fleet/stores/$store/till"
  echo "scale=$scale" > "fleet/stores/$store/store.conf"
done

mkdir 2.4
echo "the new till software" > 2.4/till
echo "scale=none" > 2.4/store.conf

cat > check <<'SCRIPT'
#!/bin/sh
if grep -q Mettler "$1/store.conf"; then
  echo "the scale doesn't answer"
  exit 1
fi
SCRIPT
chmod +x check
